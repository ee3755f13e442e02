// Changes a run's counts, as little as possible, so that some trip table explains them.
import ./runs { Visit }
import ./solver
import ./trips { has_same_stops }

// `changes` is the number of riders added to or taken from the counts, all told.
pub data Repair { visits: List<Visit>, changes: Int }

pub spec fn changes_between(a: [Visit], b: [Visit]) -> Int {
  range_list(0, min(a.size, b.size))
    .sum(at => (a[at].on - b[at].on).abs() + (a[at].off - b[at].off).abs())
}

// Pairs as many boardings with alightings as it can, and drops the rest. Making up the missing half
// of a trip would take one change too, so it could never do better.
pub fn repair(counted: [Visit]) -> Repair {
  claim has_same_stops(counted, result.visits)
  claim result.changes == changes_between(counted, result.visits)

  // Later visits cost more, so that a tie keeps the earlier counts.
  paired = solver.cheapest_table(counted, (from, to) => u32(from + to))
  visits = trips.recount(counted, paired) else panic("the solver's trips are possible")
  changes = count_changes(counted, visits)
  Repair { visits, changes }
}

fn count_changes(a: [Visit], b: [Visit]) -> Int {
  require a.size == b.size
  claim result == changes_between(a, b)

  var changes = 0
  for at in 0..a.size {
    invariant changes == changes_between(a[..at], b[..at])

    changes += (a[at].on - b[at].on).abs() + (a[at].off - b[at].off).abs()
  }

  changes
}
