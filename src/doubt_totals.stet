// What the two numbers at the top of the report mean if the counts are doubted.
import ./allowance { Allowance, permits }
import ./bounds { Goal }
import ./doubts { Doubted, is_exact, widens_each }
import ./extremes { is_within }
import ./question { Question, riders_asked }
import ./runs { Visit }
import ./study { Solved, is_solved }
import ./trips { Trip }

// What may really have happened on one run: its true counts, and the trips behind them.
pub data Truth { visits: List<Visit>, trips: List<Trip> }

// There's one truth for each run, and it's within that run's own budget.
spec fn are_within(all: [Doubted], truths: [Truth]) -> Bool {
  truths.size == all.size and every at in 0..all.size {
    is_within(all[at].run.visits, all[at].budget, truths[at].visits, truths[at].trips)
  }
}

spec fn total_asked(question: Question, truths: [Truth]) -> Int {
  truths.sum(truth => riders_asked(question, truth.visits, truth.trips))
}

spec fn tables_for(all: [Doubted], goal: Goal) -> List<Truth> {
  all.map(each => Truth {
    visits: each.extreme(goal).repair.visits,
    trips: each.extreme(goal).bound.trips,
  })
}

// The total is what the tables that come with it add up to.
spec fn is_reached(all: [Doubted], question: Question, goal: Goal, total: Int) -> Bool {
  tables = tables_for(all, goal)
  are_within(all, tables) and total == total_asked(question, tables)
}

// If each run's true counts are within its budget, the riders asked about add up to a number in
// this range, and both of its ends can happen.
pub spec fn is_doubted_range(
  all: [Doubted],
  question: Question,
  smallest: Int,
  largest: Int,
) -> Bool {
  is_reached(all, question, :smallest, smallest)
    and is_reached(all, question, :largest, largest)
    and every truths: List<Truth> {
      if are_within(all, truths) { smallest <= total_asked(question, truths) <= largest }
    }
}

spec fn total(all: [Doubted], goal: Goal) -> Int {
  all.sum(each => each.extreme(goal).bound.riders)
}

pub proof fn extremes_add_up(all: [Doubted], question: Question) {
  require every doubted in all { is_exact(doubted, question) }
  claim is_doubted_range(all, question, total(all, :smallest), total(all, :largest))
}

pub proof fn includes_usual_range(
  kept: [Solved],
  question: Question,
  doubt: Allowance,
  all: [Doubted],
) {
  require every solved in kept { is_solved(solved, question) }
  require widens_each(kept, question, doubt, all)
  claim total(all, :smallest) <= kept.sum(solved => solved.bound(:smallest).riders)
  claim total(all, :largest) >= kept.sum(solved => solved.bound(:largest).riders)
}

// One doubt is more than another if it gives each run at least as many changes.
pub proof fn more_doubt_never_narrows(
  kept: [Solved],
  question: Question,
  less: Allowance,
  more: Allowance,
  narrow: [Doubted],
  wide: [Doubted],
) {
  require widens_each(kept, question, less, narrow), widens_each(kept, question, more, wide)
  require every solved in kept {
    every changes: Int {
      if permits(less, solved.run.visits, changes) { permits(more, solved.run.visits, changes) }
    }
  }

  claim total(wide, :smallest) <= total(narrow, :smallest)
  claim total(wide, :largest) >= total(narrow, :largest)
}
