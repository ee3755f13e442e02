// The smallest and largest ridership that one run's counts allow.
import ./prices { Price, fare, total_fares, worth }
import ./question { Question, is_asked, riders_asked }
import ./runs { Visit }
import ./solver
import ./trips { Trip, explains, is_ride }

// `cost` is what the solver pays for each rider who's asked about. Other riders are free.
pub table Goal | cost: i32 {
  smallest     | 1
  largest      | -1
}

// A number of riders, and a complete table of trips in which that many are the ones asked about.
// It takes the counts as given, and a DoubtedBound allows for their being wrong.
pub data Bound { riders: Int, trips: List<Trip> }

// The table explains the counts and has that many riders, and no other table goes beyond it.
pub spec fn is_bound(visits: [Visit], question: Question, goal: Goal, found: Bound) -> Bool {
  explains(visits, found.trips)
    and found.riders == riders_asked(question, visits, found.trips)
    and every other: List<Trip> {
      if explains(visits, other) {
        match goal {
          :smallest => riders_asked(question, visits, other) >= found.riders
          :largest => riders_asked(question, visits, other) <= found.riders
        }
      }
    }
}

// The visits must balance, as repaired ones do.
pub fn bound(visits: [Visit], question: Question, goal: Goal) -> Bound {
  claim is_bound(visits, question, goal, result)

  // The flow's costs can't be negative. Every table has the same riders, so adding 1 favors none.
  found =
    solver.pair_up(visits, (from, to) => u32(ride_cost(visits, question, goal, from, to) + 1)).trips
  recounted = trips.recount(visits, found) else panic("the solver's trips are possible")
  if recounted != visits { panic("the solver's table matches balanced counts") }

  riders = question.riders(visits, found)
  evidence =
    solver.cost_prices(visits, found, (from, to) => ride_cost(visits, question, goal, from, to))
  if not rules_out_better(evidence, visits, question, goal, riders) {
    panic("the solver's table is the best")
  }

  Bound { riders, trips: found }
}

fn ride_cost(visits: [Visit], question: Question, goal: Goal, from: Size, to: Size) -> i32 {
  if question.covers(visits[from].stop, visits[to].stop) { goal.cost } else { 0 }
}

fn rules_out_better(
  evidence: [Price],
  visits: [Visit],
  question: Question,
  goal: Goal,
  riders: Int,
) -> Bool {
  claim every other: List<Trip> {
    if result and explains(visits, other) {
      goal.cost * riders_asked(question, visits, other) >= goal.cost * riders
    }
  }

  if evidence.size != visits.size { return false }
  if prices.add_up(evidence, visits) != goal.cost * riders { return false }

  are_fares_low = prices.check_fares(evidence, visits, (from, to) => {
    ride_cost(visits, question, goal, from, to)
  })

  if not are_fares_low { return false }

  prove every other: List<Trip> {
    if explains(visits, other) {
      goal.cost * riders_asked(question, visits, other) >= worth(evidence, visits)
    }
  } by {
    if explains(visits, other) {
      costs_at_least_worth(evidence, visits, question, goal, other)
    }
  }

  true
}

spec fn no_fare_is_above_cost(
  evidence: [Price],
  visits: [Visit],
  question: Question,
  goal: Goal,
) -> Bool {
  every from in 0..visits.size {
    every to in 0..visits.size {
      if is_ride(visits, from, to) {
        fare(evidence, from, to) <= if is_asked(question, visits, from, to) { goal.cost } else { 0 }
      }
    }
  }
}

proof fn costs_at_least_worth(
  evidence: [Price],
  visits: [Visit],
  question: Question,
  goal: Goal,
  table: [Trip],
) {
  require evidence.size == visits.size, explains(visits, table)
  require no_fare_is_above_cost(evidence, visits, question, goal)
  claim goal.cost * riders_asked(question, visits, table) >= worth(evidence, visits)

  prices.fares_add_up(evidence, visits, table)
  sum_le(
    table,
    trip => fare(evidence, trip.from, trip.to) * trip.riders,
    trip => goal.cost
      * (if is_asked(question, visits, trip.from, trip.to) { trip.riders } else { 0 }),
  )
}
