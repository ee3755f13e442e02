// Widens the answers to allow for miscounts. Each run has its own budget, so each is widened alone.
import ./allowance { Allowance, is_most_permitted, permits }
import ./bounds { Goal }
import ./doubted_bounds { DoubtedBound, is_doubted_bound, wins_ties }
import ./question { Question }
import ./study { Solved, is_solved }

// A run's wider bounds. `budget` is the most changes by which its counts may be wrong.
pub data Doubted { budget: Int, smallest: DoubtedBound, largest: DoubtedBound }

pub fn Doubted.for_goal(self, goal: Goal) -> read DoubtedBound {
  match goal {
    :smallest => @smallest
    :largest => @largest
  }
}

// The budget is what the doubt gives the run, or the changes that it needs if that's more.
spec fn is_budget(solved: Solved, doubt: Allowance, budget: Int) -> Bool {
  if permits(doubt, solved.run.visits, solved.repair.changes) {
    is_most_permitted(doubt, solved.run.visits, budget)
  } else {
    budget == solved.repair.changes
  }
}

// The usual repair is used if it reaches the bound, and otherwise the counts that win the ties.
spec fn is_chosen(
  solved: Solved,
  budget: Int,
  question: Question,
  goal: Goal,
  found: DoubtedBound,
) -> Bool {
  if found.bound.riders == solved.bound(goal).riders {
    found.repair == solved.repair and found.bound == solved.bound(goal)
  } else {
    wins_ties(solved.run.visits, budget, question, found)
  }
}

spec fn widens(solved: Solved, question: Question, doubt: Allowance, doubted: Doubted) -> Bool {
  is_budget(solved, doubt, doubted.budget)
    and is_doubted_bound(solved.run.visits, doubted.budget, question, :smallest, doubted.smallest)
    and is_doubted_bound(solved.run.visits, doubted.budget, question, :largest, doubted.largest)
    and is_chosen(solved, doubted.budget, question, :smallest, doubted.smallest)
    and is_chosen(solved, doubted.budget, question, :largest, doubted.largest)
}

// The run has wider bounds just if there's doubt, and they're the ones for that much of it.
pub spec fn is_widened(solved: Solved, question: Question, doubt: Allowance?) -> Bool {
  if doubt is some(limit) {
    solved.doubted is some(doubted) and widens(solved, question, limit, doubted)
  } else {
    solved.doubted is none
  }
}

pub fn widen(solved: Solved, question: Question, doubt: Allowance) -> Doubted {
  proved require is_solved(solved, question)
  claim widens(solved, question, doubt, result)

  budget = max(doubt.most_changes(solved.run.visits), solved.repair.changes)
  Doubted {
    budget,
    smallest: widen_bound(solved, budget, question, :smallest),
    largest: widen_bound(solved, budget, question, :largest),
  }
}

// Keeps the usual repair and its table, unless other counts go beyond them.
fn widen_bound(solved: Solved, budget: Int, question: Question, goal: Goal) -> DoubtedBound {
  proved require is_solved(solved, question), budget >= solved.repair.changes
  claim is_doubted_bound(solved.run.visits, budget, question, goal, result)
  claim is_chosen(solved, budget, question, goal, result)

  found = doubted_bounds.doubted_bound(solved.run.visits, budget, question, goal)
  if found.bound.riders != solved.bound(goal).riders { return found }
  DoubtedBound { repair: solved.repair, bound: solved.bound(goal) }
}
