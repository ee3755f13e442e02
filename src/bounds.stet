// The smallest and largest ridership that one run's counts allow.
import ./question { Question, riders_asked }
import ./runs { Visit }
import ./solver
import ./trips { Trip, explains }

pub type Goal = smallest | largest

// A number of riders, and a complete table of trips in which that many are the ones asked about.
pub data Bound { riders: Int, trips: List<Trip> }

// The visits must balance, as repaired ones do.
pub fn bound(visits: [Visit], question: Question, goal: Goal) -> Bound {
  claim explains(visits, result.trips)
  claim result.riders == riders_asked(question, visits, result.trips)

  found = solver.cheapest_table(
    visits,
    (from, to) => cost(goal, question.covers(visits[from].stop, visits[to].stop)),
  )
  recounted = trips.recount(visits, found) else panic("the solver's trips are possible")
  if recounted != visits { panic("the solver's table matches balanced counts") }
  Bound { riders: question.riders(visits, found), trips: found }
}

// Every table has the same total, so the one with the fewest other riders has the most asked about.
table cost(goal: Goal, is_asked: Bool) -> u32 {
  :smallest | true  => 1
  :smallest | false => 0
  :largest  | true  => 0
  :largest  | false => 1
}
