// Changes a run's counts, as little as possible, so that some trip table explains them.
part ties

import ./prices { Price, fare, worth, worth_at }
import ./runs { Count, Visit }
import ./solver
import ./trips { Trip, explains, has_same_stops, is_balanced, is_ride }

// `changes` is the number of riders added to or taken from the counts, all told.
pub data Repair { visits: List<Visit>, changes: Int }

pub spec fn changes_at(a: [Visit], b: [Visit], at: Int) -> Int {
  if not 0 <= at < min(a.size, b.size) { return 0 }
  (a[at].on - b[at].on).abs() + (a[at].off - b[at].off).abs()
}

pub spec fn changes_between(a: [Visit], b: [Visit]) -> Int {
  range_list(0, a.size).sum(at => changes_at(a, b, at))
}

// No counts at these stops that a table explains are fewer than `changes` away.
pub spec fn needs_at_least(counted: [Visit], changes: Int) -> Bool {
  every other: List<Visit> {
    every table: List<Trip> {
      if has_same_stops(counted, other) and explains(other, table) {
        changes_between(counted, other) >= changes
      }
    }
  }
}

// That many changes are enough to balance the run, and no fewer are.
pub spec fn is_smallest_change(counted: [Visit], found: Repair) -> Bool {
  has_same_stops(counted, found.visits)
    and is_balanced(found.visits)
    and found.changes == changes_between(counted, found.visits)
    and needs_at_least(counted, found.changes)
}

pub spec fn needs_exactly(counted: [Visit], changes: Int) -> Bool {
  any found: Repair {
    is_smallest_change(counted, found) and found.changes == changes
  }
}

pub spec fn only_lowers(counted: [Visit], other: [Visit]) -> Bool {
  has_same_stops(counted, other) and every at in 0..counted.size {
    other[at].on <= counted[at].on and other[at].off <= counted[at].off
  }
}

// Pairs as many boardings with alightings as it can, and drops the rest. Making up the missing half
// of a trip would take one change too, so it could never do better.
pub fn repair(counted: [Visit]) -> Repair {
  claim is_smallest_change(counted, result)
  claim every table: List<Trip> {
    if explains(counted, table) { result.visits == counted }
  }

  // No rider is invented.
  claim only_lowers(counted, result.visits)
  claim result.changes <= counted.sum(visit => visit.on + visit.off)

  claim keeps_earliest(counted, result.visits)

  // Later visits cost more, so that a tie keeps the earlier counts.
  paired = solver.pair_up(counted, (from, to) => u32(from + to))
  visits = trips.recount(counted, paired.trips) else panic("the solver's trips are possible")
  if raises_a_count(counted, visits) { panic("the solver pairs only riders who were counted") }

  changes = count_changes(counted, visits)
  if not rules_out_fewer(paired.cut_prices, counted, changes) {
    panic("the solver's repair is the smallest")
  }

  // Counts that weren't changed have no tie to settle.
  if visits != counted {
    evidence = solver.tie_prices(counted, visits, paired.trips)
    if not rules_out_earlier(evidence, counted, visits, paired.trips) {
      panic("the solver's repair keeps the earliest counts")
    }
  }

  proof unchanged_is_earliest(counted)
  proof no_changes_when_equal(counted, counted)
  proof no_changes_when_equal(counted, visits)
  proof lowering_is_limited(counted, visits)
  Repair { visits, changes }
}

fn raises_a_count(counted: [Visit], repaired: [Visit]) -> Bool {
  proved require has_same_stops(counted, repaired)
  claim result == not only_lowers(counted, repaired)

  for at in 0..counted.size {
    if repaired[at].on > counted[at].on or repaired[at].off > counted[at].off { return true }
  }

  false
}

pub fn count_changes(a: [Visit], b: [Visit]) -> Int {
  require a.size == b.size
  claim result == changes_between(a, b)

  var changes = 0
  for at in 0..a.size {
    invariant changes == range_list(0, at).sum(done => changes_at(a, b, done))

    changes += (a[at].on - b[at].on).abs() + (a[at].off - b[at].off).abs()
  }

  changes
}

// With no fare above 0, balanced counts are worth 0 at most. With no price beyond 1 or -1, a change
// lowers the worth by 1 at most. So counts need at least as many changes as they're worth.
fn rules_out_fewer(evidence: [Price], counted: [Visit], changes: Int) -> Bool {
  claim if result { needs_at_least(counted, changes) }

  if evidence.size != counted.size { return false }
  if not evidence.all(price => -1 <= price.on <= 1 and -1 <= price.off <= 1) { return false }
  if prices.add_up(evidence, counted) != changes { return false }
  if not prices.check_fares(evidence, counted, (_, _) => 0) { return false }

  prove every other: List<Visit> {
    every table: List<Trip> {
      if has_same_stops(counted, other) and explains(other, table) {
        changes_between(counted, other) >= changes
      }
    }
  } by {
    if has_same_stops(counted, other) and explains(other, table) {
      changes_cover_worth(evidence, counted, other, table)
    }
  }

  true
}

spec fn no_fare_is_above_zero(evidence: [Price], visits: [Visit]) -> Bool {
  every from in 0..visits.size {
    every to in 0..visits.size {
      if is_ride(visits, from, to) { fare(evidence, from, to) <= 0 }
    }
  }
}

proof fn balanced_is_worthless(evidence: [Price], counted: [Visit], other: [Visit], table: [Trip]) {
  require evidence.size == counted.size, no_fare_is_above_zero(evidence, counted)
  require has_same_stops(counted, other), explains(other, table)
  claim worth(evidence, other) <= 0

  prices.fares_add_up(evidence, other, table)
  sum_le(table, trip => fare(evidence, trip.from, trip.to) * trip.riders, _ => 0)
}

proof fn changes_cover_worth(evidence: [Price], counted: [Visit], other: [Visit], table: [Trip]) {
  require evidence.size == counted.size, no_fare_is_above_zero(evidence, counted)
  require every price in evidence { -1 <= price.on <= 1 and -1 <= price.off <= 1 }
  require has_same_stops(counted, other), explains(other, table)
  claim changes_between(counted, other) >= worth(evidence, counted)

  // Balanced counts are worth nothing, so the changes have to account for all of the worth.
  balanced_is_worthless(evidence, counted, other, table)
  sum_le(
    range_list(0, counted.size),
    at => worth_at(evidence, counted, at),
    at => changes_at(counted, other, at) + worth_at(evidence, other, at),
  )
}

proof fn no_changes_when_equal(counted: [Visit], other: [Visit]) {
  require has_same_stops(counted, other)
  claim (changes_between(counted, other) <= 0) == (other == counted)
}

proof fn lowering_is_limited(counted: [Visit], other: [Visit]) {
  require only_lowers(counted, other)
  claim changes_between(counted, other) <= counted.sum(visit => visit.on + visit.off)
}
