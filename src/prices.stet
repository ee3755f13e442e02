// Shows that no table is better than the solver's, without trying the others.
//
// Put a price on each boarding and each alighting. Whatever trips people made, their fares add up
// to the worth of the counts. So if no ride's fare is above its cost, no table costs less than that
// worth, and a table that costs exactly that much is the cheapest. This is the weak duality of
// linear programming.
import ./runs { Visit }
import ./trips { Trip, alighted, boarded, can_ride, explains, is_ride }

// What one boarding and one alighting at a visit are worth. Either may be negative.
pub data Price { on: Int, off: Int }

pub spec fn fare(prices: [Price], from: Int, to: Int) -> Int {
  if 0 <= from < to < prices.size { prices[from].on + prices[to].off } else { 0 }
}

pub spec fn total_fares(prices: [Price], table: [Trip]) -> Int {
  table.sum(trip => fare(prices, trip.from, trip.to) * trip.riders)
}

pub spec fn worth_at(prices: [Price], visits: [Visit], at: Int) -> Int {
  if 0 <= at < min(prices.size, visits.size) {
    prices[at].on * visits[at].on + prices[at].off * visits[at].off
  } else {
    0
  }
}

pub spec fn worth(prices: [Price], visits: [Visit]) -> Int {
  range_list(0, visits.size).sum(at => worth_at(prices, visits, at))
}

pub fn add_up(prices: [Price], visits: [Visit]) -> Int {
  require prices.size == visits.size
  claim result == worth(prices, visits)

  var total = 0
  for at, visit in visits {
    total += prices[at].on * visit.on + prices[at].off * visit.off
  }

  total
}

// Returns true if no ride's fare is above its cost.
pub fn check_fares(prices: [Price], visits: [Visit], cost: fn(Size, Size) -> Int) -> Bool {
  require prices.size == visits.size
  claim if result {
    every from in 0..visits.size {
      every to in 0..visits.size {
        if is_ride(visits, from, to) { fare(prices, from, to) <= cost(from, to) }
      }
    }
  }

  for from in 0..visits.size {
    for to in 0..visits.size {
      if not can_ride(visits, from, to) { continue }
      if prices[from].on + prices[to].off > cost(from, to) { return false }
    }
  }

  true
}

pub proof fn fares_add_up(prices: [Price], visits: [Visit], table: [Trip]) {
  require prices.size == visits.size, explains(visits, table)
  claim total_fares(prices, table) == worth(prices, visits)

  all = range_list(0, visits.size)
  prove every trip in table {
    fare(prices, trip.from, trip.to) * trip.riders == all.sum(at => paid_at(prices, trip, at))
  } by {
    paid_by_trip(prices, trip, visits.size)
  }

  prove every at in all {
    worth_at(prices, visits, at) == table.sum(trip => paid_at(prices, trip, at))
  } by {
    paid_at_visit(prices, table, at)
  }

  sum_by_rows_or_columns(
    table,
    all,
    (trip, at) => paid_at(prices, trip, at),
    trip => fare(prices, trip.from, trip.to) * trip.riders,
    at => worth_at(prices, visits, at),
  )
}

// The part of a trip's fares that falls on one visit.
spec fn paid_at(prices: [Price], trip: Trip, at: Int) -> Int {
  if not 0 <= at < prices.size { return 0 }
  (if trip.from == at { prices[at].on * trip.riders } else { 0 })
    + (if trip.to == at { prices[at].off * trip.riders } else { 0 })
}

proof fn paid_by_trip(prices: [Price], trip: Trip, end: Int) {
  require trip.from < trip.to < prices.size, 0 <= end <= prices.size
  claim range_list(0, end).sum(at => paid_at(prices, trip, at))
    == (if trip.from < end { prices[trip.from].on * trip.riders } else { 0 })
      + (if trip.to < end { prices[trip.to].off * trip.riders } else { 0 })

  if end > 0 { paid_by_trip(prices, trip, end - 1) }
}

proof fn paid_at_visit(prices: [Price], table: [Trip], at: Int) {
  require 0 <= at < prices.size
  claim table.sum(trip => paid_at(prices, trip, at))
    == prices[at].on * boarded(table, at) + prices[at].off * alighted(table, at)

  if table.size > 0 { paid_at_visit(prices, table[..table.size - 1], at) }
}
