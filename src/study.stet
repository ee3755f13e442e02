// Answers a question over all the runs. No rider is on two runs, so each is solved alone.
import ./allowance { Allowance, is_most_permitted, permits }
import ./bounds { Bound, Goal, is_bound }
import ./doubt_totals { is_doubted_range }
import ./doubts { Doubted, widens_each }
import ./question { Question }
import ./repair { Repair, is_smallest_change, needs_exactly }
import ./runs { Run }
import ./totals { is_range }
import ./trips { is_balanced }

pub data Solved { run: Run, repair: Repair, smallest: Bound, largest: Bound }

pub data SetAside { run: Run, needed: Int, allowed: Int }

// If the counts are doubted, `doubted` has the runs of `solved` again, in the same order.
pub data Findings {
  solved: List<Solved>,
  set_aside: List<SetAside>,
  doubted: List<Doubted>? = none,
}

pub fn Solved.bound(self, goal: Goal) -> read Bound {
  match goal {
    :smallest => @smallest
    :largest => @largest
  }
}

// The answer without doubt.
pub fn Findings.riders(self, goal: Goal) -> Int { @solved.sum(each => each.bound(goal).riders) }

pub fn Findings.answer(self, goal: Goal) -> Int {
  claim if @doubted is none { result == @riders(goal) }

  if @doubted is some(all) { doubts.riders(all, goal) } else { @riders(goal) }
}

spec fn calls_at(kept: [Solved], stop: Text) -> Bool {
  any solved in kept {
    any visit in solved.run.visits { visit.stop == stop }
  }
}

// The question's stops that no run in the answers calls at, with those in `from` first.
pub fn Findings.stops_left_out(self, question: Question) -> Set<Text> {
  claim every stop: Text {
    result.has(stop)
      == ((question.from.has(stop) or question.to.has(stop)) and not calls_at(@solved, stop))
  }

  var answered = Set<Text>()
  for at, solved in @solved {
    invariant every stop: Text { answered.has(stop) == calls_at(@solved[..at], stop) }

    for visit in solved.run.visits { answered.add(visit.stop) }
  }

  question.from.union(question.to).difference(answered)
}

pub spec fn is_solved(solved: Solved, question: Question) -> Bool {
  is_smallest_change(solved.run.visits, solved.repair)
    and is_bound(solved.repair.visits, question, :smallest, solved.smallest)
    and is_bound(solved.repair.visits, question, :largest, solved.largest)
}

spec fn is_within(allowance: Allowance, run: Run) -> Bool {
  any changes: Int {
    needs_exactly(run.visits, changes) and permits(allowance, run.visits, changes)
  }
}

pub fn study(
  all: [Run],
  question: Question,
  allowance: Allowance,
  doubt: Allowance? = none,
) -> Findings {
  claim is_range(result, question, result.riders(:smallest), result.riders(:largest))

  // The totals take in each run that's within the allowance, once, and no other.
  claim result.solved.map(solved => solved.run) == all.filter(run => is_within(allowance, run))
  claim result.set_aside.map(aside => aside.run) == all.filter(run => not is_within(allowance, run))

  claim result.solved.size + result.set_aside.size == all.size
  claim every run in all {
    (any solved in result.solved { solved.run == run })
      or (any aside in result.set_aside { aside.run == run })
  }

  claim every solved in result.solved {
    is_solved(solved, question) and permits(allowance, solved.run.visits, solved.repair.changes)
  }

  claim every aside in result.set_aside {
    needs_exactly(aside.run.visits, aside.needed)
      and not permits(allowance, aside.run.visits, aside.needed)
      and is_most_permitted(allowance, aside.run.visits, aside.allowed)
  }

  // However strict the allowance, good counts are never thrown away.
  claim every aside in result.set_aside { not is_balanced(aside.run.visits) }

  // This is the allowance when none is given.
  claim if allowance == :share(100) { result.set_aside.is_empty() }

  // Doubt widens each run that's kept, and only if it was asked for.
  claim (result.doubted is none) == (doubt is none)
  claim if doubt is some(limit) and result.doubted is some(doubted) {
    widens_each(result.solved, question, limit, doubted)
      and is_doubted_range(doubted, question, result.answer(:smallest), result.answer(:largest))
  }

  // The range always includes the range without doubt.
  claim result.answer(:smallest) <= result.riders(:smallest)
  claim result.answer(:largest) >= result.riders(:largest)

  var findings = Findings { solved: [], set_aside: [] }
  for at, run in all {
    invariant findings.solved.map(solved => solved.run)
      == all[..at].filter(done => is_within(allowance, done))
    invariant findings.set_aside.map(aside => aside.run)
      == all[..at].filter(done => not is_within(allowance, done))

    repaired = repair.repair(run.visits)
    allowed = allowance.most_changes(run.visits)
    prove needs_exactly(run.visits, repaired.changes)
    prove is_within(allowance, run) == (repaired.changes <= allowed)
    if repaired.changes > allowed {
      findings.set_aside.push(SetAside { run, needed: repaired.changes, allowed })
    } else {
      smallest = bounds.bound(repaired.visits, question, :smallest)
      largest = bounds.bound(repaired.visits, question, :largest)
      findings.solved.push(Solved { run, repair: repaired, smallest, largest })
    }
  }

  if doubt is some(limit) {
    doubted = doubts.widen_each(findings.solved, question, limit)
    proof doubt_totals.extremes_add_up(doubted, question)
    proof doubt_totals.includes_usual_range(findings.solved, question, limit, doubted)
    findings.doubted = doubted
  }

  proof totals.bounds_add_up(findings, question)
  findings
}
