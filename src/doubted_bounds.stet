// The smallest and largest ridership that one run allows, if its counts may be wrong by a budget of
// changes.
part aims

import ./bounds { Bound, Goal }
import ./prices { Price, fare, worth, worth_at }
import ./question { Question, is_asked, riders_asked }
import ./repair { Repair, changes_at, changes_between }
import ./runs { Count, Visit, max_count }
import ./solver { BudgetPrices }
import ./trips { Trip, explains, has_same_stops, is_ride }

// A bound that allows for doubt. Its table has counts of its own, which `repair` gives.
pub data DoubtedBound { repair: Repair, bound: Bound }

// The table explains counts at the same stops that are no more than `budget` changes away.
pub spec fn is_within_budget(counted: [Visit], budget: Int, other: [Visit], table: [Trip]) -> Bool {
  has_same_stops(counted, other)
    and explains(other, table)
    and changes_between(counted, other) <= budget
}

// The table is within the budget, and has the changes and the riders that are given for it.
pub spec fn matches_its_table(
  counted: [Visit],
  budget: Int,
  question: Question,
  found: DoubtedBound,
) -> Bool {
  is_within_budget(counted, budget, found.repair.visits, found.bound.trips)
    and found.repair.changes == changes_between(counted, found.repair.visits)
    and found.bound.riders == riders_asked(question, found.repair.visits, found.bound.trips)
}

// The bound matches its table, and no other table within the budget goes beyond it.
pub spec fn is_doubted_bound(
  counted: [Visit],
  budget: Int,
  question: Question,
  goal: Goal,
  found: DoubtedBound,
) -> Bool {
  matches_its_table(counted, budget, question, found) and every other: List<Visit> {
    every table: List<Trip> {
      if is_within_budget(counted, budget, other, table) {
        match goal {
          :smallest => riders_asked(question, other, table) >= found.bound.riders
          :largest => riders_asked(question, other, table) <= found.bound.riders
        }
      }
    }
  }
}

spec fn all_riders(table: [Trip]) -> Int { table.sum(trip => trip.riders) }

// No table with the same answer has fewer changes, or as many changes and fewer riders in all.
pub spec fn wins_ties(
  counted: [Visit],
  budget: Int,
  question: Question,
  found: DoubtedBound,
) -> Bool {
  every other: List<Visit> {
    every table: List<Trip> {
      if is_within_budget(counted, budget, other, table)
          and riders_asked(question, other, table) == found.bound.riders {
        changes_between(counted, other) > found.repair.changes
          or (changes_between(counted, other) == found.repair.changes
            and all_riders(table) >= all_riders(found.bound.trips))
      }
    }
  }
}

// The budget must be enough to balance the run.
pub fn doubted_bound(
  counted: [Visit],
  budget: Int,
  question: Question,
  goal: Goal,
) -> DoubtedBound {
  claim is_doubted_bound(counted, budget, question, goal, result)
  claim wins_ties(counted, budget, question, result)

  table = solver.cheapest_within(counted, budget, (from, to) => {
    ride_cost(counted, question, goal, :fewest_riders, from, to)
  })

  visits = trips.recount(counted, table) else panic("the solver's trips are possible")
  changes = repair.count_changes(counted, visits)
  if changes > budget { panic("the solver keeps within the budget") }

  found = DoubtedBound {
    repair: Repair { visits, changes },
    bound: Bound { riders: question.riders(visits, table), trips: table },
  }

  check_aim(counted, budget, question, goal, :best_answer, found)
  check_aim(counted, budget, question, goal, :fewest_changes, found)
  check_aim(counted, budget, question, goal, :fewest_riders, found)
  found
}

fn check_aim(
  counted: [Visit],
  budget: Int,
  question: Question,
  goal: Goal,
  aim: Aim,
  found: DoubtedBound,
) {
  proved require matches_its_table(counted, budget, question, found)
  claim is_cheapest(counted, budget, question, goal, aim, found)

  evidence = solver.budget_prices(
    counted,
    found.repair.visits,
    found.bound.trips,
    budget - found.repair.changes,
    aim.change_cost,
    (from, to) => ride_cost(counted, question, goal, aim, from, to),
  )

  if not rules_out_cheaper(evidence, counted, budget, question, goal, aim, found) {
    panic("the solver's table is the best within the budget")
  }
}
