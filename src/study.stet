// Answers a question over all the runs. No rider is on two runs, so each is solved alone.
import ./allowance { Allowance, is_most_permitted, permits }
import ./bounds { Bound, Goal, is_bound }
import ./doubt_totals { is_doubted_range }
import ./doubts { Doubted, is_widened }
import ./question { Question }
import ./repair { Repair, is_smallest_change, needs_exactly }
import ./runs { Run }
import ./totals { is_range }
import ./trips { is_balanced }

// A run that was kept. Its bounds are for its repair, and `doubted` has the wider ones, if the
// counts are doubted.
pub data Solved {
  run: Run,
  repair: Repair,
  smallest: Bound,
  largest: Bound,
  doubted: Doubted? = none,
}

pub data SetAside { run: Run, needed: Int, allowed: Int }

pub data Findings { solved: List<Solved>, set_aside: List<SetAside> }

pub fn Solved.bound(self, goal: Goal) -> read Bound {
  match goal {
    :smallest => @smallest
    :largest => @largest
  }
}

// The run's own part of an answer, allowing for any doubt.
pub fn Solved.answer(self, goal: Goal) -> Int {
  if @doubted is some(wider) { wider.for_goal(goal).bound.riders } else { @bound(goal).riders }
}

pub fn Findings.answer(self, goal: Goal) -> Int {
  claim if @solved.all(each => each.doubted is none) { result == @answer_without_doubt(goal) }

  @solved.sum(each => each.answer(goal))
}

pub fn Findings.answer_without_doubt(self, goal: Goal) -> Int {
  @solved.sum(each => each.bound(goal).riders)
}

spec fn calls_at(kept: [Solved], stop: Text) -> Bool {
  any solved in kept {
    any visit in solved.run.visits { visit.stop == stop }
  }
}

// The question's stops that no run in the answers calls at, with those in `from` first.
pub fn Findings.stops_left_out(self, question: Question) -> Set<Text> {
  claim every stop: Text {
    result.has(stop)
      == ((question.from.has(stop) or question.to.has(stop)) and not calls_at(@solved, stop))
  }

  var answered = Set<Text>()
  for at, solved in @solved {
    invariant every stop: Text { answered.has(stop) == calls_at(@solved[..at], stop) }

    for visit in solved.run.visits { answered.add(visit.stop) }
  }

  question.from.union(question.to).difference(answered)
}

pub spec fn is_solved(solved: Solved, question: Question) -> Bool {
  is_smallest_change(solved.run.visits, solved.repair)
    and is_bound(solved.repair.visits, question, :smallest, solved.smallest)
    and is_bound(solved.repair.visits, question, :largest, solved.largest)
}

spec fn is_repair_allowed(allowance: Allowance, run: Run) -> Bool {
  any changes: Int {
    needs_exactly(run.visits, changes) and permits(allowance, run.visits, changes)
  }
}

pub fn study(
  all: [Run],
  question: Question,
  allowance: Allowance,
  doubt: Allowance? = none,
) -> Findings {
  claim is_range(
    result,
    question,
    result.answer_without_doubt(:smallest),
    result.answer_without_doubt(:largest),
  )

  // The totals take in each run that's within the allowance, once, and no other.
  claim result.solved.map(solved => solved.run)
    == all.filter(run => is_repair_allowed(allowance, run))
  claim result.set_aside.map(aside => aside.run)
    == all.filter(run => not is_repair_allowed(allowance, run))

  claim every solved in result.solved {
    is_solved(solved, question) and permits(allowance, solved.run.visits, solved.repair.changes)
  }

  claim every aside in result.set_aside {
    needs_exactly(aside.run.visits, aside.needed)
      and not permits(allowance, aside.run.visits, aside.needed)
      and is_most_permitted(allowance, aside.run.visits, aside.allowed)
  }

  // However strict the allowance, good counts are never thrown away.
  claim every aside in result.set_aside { not is_balanced(aside.run.visits) }

  // This is the allowance when none is given.
  claim if allowance == :share(100) { result.set_aside.is_empty() }

  // Doubt widens each run that's kept, and only if it was asked for.
  claim every solved in result.solved { is_widened(solved, question, doubt) }
  claim if doubt is not none {
    is_doubted_range(result.solved, question, result.answer(:smallest), result.answer(:largest))
  }

  // The range always includes the range without doubt.
  claim result.answer(:smallest) <= result.answer_without_doubt(:smallest)
  claim result.answer(:largest) >= result.answer_without_doubt(:largest)

  var findings = Findings { solved: [], set_aside: [] }
  for at, run in all {
    invariant findings.solved.map(solved => solved.run)
      == all[..at].filter(done => is_repair_allowed(allowance, done))
    invariant findings.set_aside.map(aside => aside.run)
      == all[..at].filter(done => not is_repair_allowed(allowance, done))

    repaired = repair.repair(run.visits)
    allowed = allowance.most_changes(run.visits)
    prove needs_exactly(run.visits, repaired.changes)
    prove is_repair_allowed(allowance, run) == (repaired.changes <= allowed)
    if repaired.changes > allowed {
      findings.set_aside.push(SetAside { run, needed: repaired.changes, allowed })
    } else {
      findings.solved.push(solve(run, repaired, question, doubt))
    }
  }

  proof doubt_totals.doubted_bounds_add_up(findings.solved, question, doubt)
  proof doubt_totals.includes_usual_range(findings.solved, question, doubt)
  proof totals.bounds_add_up(findings, question)
  findings
}

fn solve(run: Run, take repaired: Repair, question: Question, doubt: Allowance?) -> Solved {
  proved require is_smallest_change(run.visits, repaired)
  claim result.run == run and result.repair == repaired
  claim is_solved(result, question) and is_widened(result, question, doubt)

  smallest = bounds.bound(repaired.visits, question, :smallest)
  largest = bounds.bound(repaired.visits, question, :largest)
  var solved = Solved { run, repair: repaired, smallest, largest }
  if doubt is some(limit) { solved.doubted = doubts.widen(solved, question, limit) }
  solved
}
