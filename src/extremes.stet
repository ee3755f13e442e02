// The smallest and largest ridership that one run allows, if its counts may be wrong by a budget of
// changes.
import ./bounds { Bound, Goal }
import ./question { Question }
import ./repair { Repair }
import ./runs { Visit }
import ./solver
import ./trips

// A bound, and the counts that its table matches.
pub data Extreme { repair: Repair, bound: Bound }

// Of the counts that reach the bound, returns those with the fewest changes, and then the fewest
// riders. The budget must be enough to balance the run.
pub fn extreme(counted: [Visit], budget: Int, question: Question, goal: Goal) -> Extreme {
  // Any better table is reached by steps that each alter the changes by 2 and the riders by 1 at
  // most, or else just the riders, by 2. So costs of 4, 1 and 1 put the three aims in order.
  table = solver.cheapest_within(counted, budget, (from, to) => {
    if question.covers(counted[from].stop, counted[to].stop) { 4 * goal.cost + 1 } else { 1 }
  })

  visits = trips.recount(counted, table) else panic("the solver's trips are possible")
  changes = repair.count_changes(counted, visits)
  if changes > budget { panic("the solver keeps within the budget") }

  Extreme {
    repair: Repair { visits, changes },
    bound: Bound { riders: question.riders(visits, table), trips: table },
  }
}
