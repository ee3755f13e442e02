// Widens the answers to allow for miscounts. Each run has its own budget, so each is widened alone.
import ./allowance { Allowance }
import ./bounds { Goal }
import ./extremes { Extreme }
import ./question { Question }
import ./runs { Run }
import ./study { Solved }

// `budget` is the most changes by which the run's counts may be wrong.
pub data Doubted { run: Run, budget: Int, smallest: Extreme, largest: Extreme }

pub fn Doubted.extreme(self, goal: Goal) -> read Extreme {
  match goal {
    :smallest => @smallest
    :largest => @largest
  }
}

pub fn riders(all: [Doubted], goal: Goal) -> Int {
  all.sum(each => each.extreme(goal).bound.riders)
}

pub fn widen(solved: Solved, question: Question, doubt: Allowance) -> Doubted {
  budget = max(doubt.most_changes(solved.run.visits), solved.repair.changes)
  Doubted {
    run: solved.run,
    budget,
    smallest: widen_bound(solved, budget, question, :smallest),
    largest: widen_bound(solved, budget, question, :largest),
  }
}

// Keeps the usual repair and its table, unless other counts go beyond them.
fn widen_bound(solved: Solved, budget: Int, question: Question, goal: Goal) -> Extreme {
  found = extremes.extreme(solved.run.visits, budget, question, goal)
  if found.bound.riders != solved.bound(goal).riders { return found }
  Extreme { repair: solved.repair, bound: solved.bound(goal) }
}
