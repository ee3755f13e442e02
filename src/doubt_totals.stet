// What the two numbers at the top of the report mean if the counts are doubted.
import ./allowance { Allowance, permits }
import ./bounds { Goal }
import ./doubts { is_widened }
import ./doubted_bounds { is_within_budget }
import ./question { Question, riders_asked }
import ./runs { Visit }
import ./study { Solved, is_solved }
import ./trips { Trip }

// What may really have happened on one run: its true counts, and the trips behind them.
pub data Truth { visits: List<Visit>, trips: List<Trip> }

// There's one truth for each run, and it's within that run's own budget.
spec fn are_within_budgets(kept: [Solved], truths: [Truth]) -> Bool {
  truths.size == kept.size and every at in 0..kept.size {
    kept[at].doubted is some(doubted)
      and is_within_budget(kept[at].run.visits, doubted.budget, truths[at].visits, truths[at].trips)
  }
}

spec fn total_asked(question: Question, truths: [Truth]) -> Int {
  truths.sum(truth => riders_asked(question, truth.visits, truth.trips))
}

// The table that comes with a run's part of an answer, and its counts.
spec fn table_for(solved: Solved, goal: Goal) -> Truth {
  if solved.doubted is some(doubted) {
    Truth {
      visits: doubted.for_goal(goal).repair.visits,
      trips: doubted.for_goal(goal).bound.trips,
    }
  } else {
    Truth { visits: solved.repair.visits, trips: solved.bound(goal).trips }
  }
}

// The total is what the tables that come with it add up to.
spec fn is_sum_of_doubted_tables(
  kept: [Solved],
  question: Question,
  goal: Goal,
  total: Int,
) -> Bool {
  tables = kept.map(solved => table_for(solved, goal))
  are_within_budgets(kept, tables) and total == total_asked(question, tables)
}

// If each run's true counts are within its budget, the riders asked about add up to a number in
// this range, and both of its ends can happen.
pub spec fn is_doubted_range(
  kept: [Solved],
  question: Question,
  smallest: Int,
  largest: Int,
) -> Bool {
  is_sum_of_doubted_tables(kept, question, :smallest, smallest)
    and is_sum_of_doubted_tables(kept, question, :largest, largest)
    and every truths: List<Truth> {
      if are_within_budgets(kept, truths) { smallest <= total_asked(question, truths) <= largest }
    }
}

spec fn total(kept: [Solved], goal: Goal) -> Int { kept.sum(solved => solved.answer(goal)) }

pub proof fn doubted_bounds_add_up(kept: [Solved], question: Question, doubt: Allowance?) {
  require every solved in kept { is_widened(solved, question, doubt) }
  claim if doubt is not none {
    is_doubted_range(kept, question, total(kept, :smallest), total(kept, :largest))
  }
}

pub proof fn includes_usual_range(kept: [Solved], question: Question, doubt: Allowance?) {
  require every solved in kept {
    is_solved(solved, question) and is_widened(solved, question, doubt)
  }

  claim total(kept, :smallest) <= kept.sum(solved => solved.bound(:smallest).riders)
  claim total(kept, :largest) >= kept.sum(solved => solved.bound(:largest).riders)
}

// `narrow` and `wide` are the same runs, with less doubt and with more. One doubt is more than
// another if it gives each run at least as many changes.
pub proof fn more_doubt_never_narrows(
  question: Question,
  less: Allowance,
  more: Allowance,
  narrow: [Solved],
  wide: [Solved],
) {
  require narrow.size == wide.size
  require every at in 0..narrow.size {
    narrow[at].run == wide[at].run
      and narrow[at].repair == wide[at].repair
      and is_widened(narrow[at], question, less)
      and is_widened(wide[at], question, more)
  }

  require every solved in narrow {
    every changes: Int {
      if permits(less, solved.run.visits, changes) { permits(more, solved.run.visits, changes) }
    }
  }

  claim total(wide, :smallest) <= total(narrow, :smallest)
  claim total(wide, :largest) >= total(narrow, :largest)
}
