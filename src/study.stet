// Answers a question over all the runs. No rider is on two runs, so each is solved alone.
import ./bounds { Bound, Goal, is_bound }
import ./question { Question }
import ./repair { Repair, is_smallest_change }
import ./runs { Run }

pub data Solved { run: Run, repair: Repair, smallest: Bound, largest: Bound }

pub data Findings { solved: List<Solved> }

pub fn Solved.bound(self, goal: Goal) -> read Bound {
  match goal {
    :smallest => @smallest
    :largest => @largest
  }
}

pub fn Findings.riders(self, goal: Goal) -> Int { @solved.sum(each => each.bound(goal).riders) }

spec fn is_solved(solved: Solved, question: Question) -> Bool {
  is_smallest_change(solved.run.visits, solved.repair)
    and is_bound(solved.repair.visits, question, :smallest, solved.smallest)
    and is_bound(solved.repair.visits, question, :largest, solved.largest)
}

pub fn study(all: [Run], question: Question) -> Findings {
  claim every solved in result.solved { is_solved(solved, question) }

  var findings = Findings { solved: [] }
  for run in all { findings.solved.push(solve(run, question)) }
  findings
}

fn solve(run: Run, question: Question) -> Solved {
  claim result.run == run and is_solved(result, question)

  repaired = repair.repair(run.visits)
  smallest = bounds.bound(repaired.visits, question, :smallest)
  largest = bounds.bound(repaired.visits, question, :largest)
  Solved { run, repair: repaired, smallest, largest }
}
