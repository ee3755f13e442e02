// Trip tables, and what it means for one to explain a run's counts.
import ./runs { Count, Visit }

// The riders who went from one visit of a run to another. Visits are numbered from 0.
pub data Trip { from: Size, to: Size, riders: Count }

// Nobody gets off before boarding, or at the stop where they boarded.
pub spec fn is_ride(visits: [Visit], from: Int, to: Int) -> Bool {
  0 <= from < to < visits.size and visits[from].stop != visits[to].stop
}

pub spec fn has_only_rides(visits: [Visit], trips: [Trip]) -> Bool {
  every trip in trips { is_ride(visits, trip.from, trip.to) }
}

pub spec fn boarded(trips: [Trip], at: Int) -> Int {
  trips.sum(trip => if trip.from == at { trip.riders } else { 0 })
}

pub spec fn alighted(trips: [Trip], at: Int) -> Int {
  trips.sum(trip => if trip.to == at { trip.riders } else { 0 })
}

// Every trip is possible, and together they give exactly these counts.
pub spec fn explains(visits: [Visit], trips: [Trip]) -> Bool {
  has_only_rides(visits, trips) and every at, visit in visits {
    visit.on == boarded(trips, at) and visit.off == alighted(trips, at)
  }
}

pub spec fn is_balanced(visits: [Visit]) -> Bool {
  any table: List<Trip> { explains(visits, table) }
}

pub fn can_ride(visits: [Visit], from: Size, to: Size) -> Bool {
  claim result == is_ride(visits, from, to)

  from < to < visits.size and visits[from].stop != visits[to].stop
}

// Returns what the door counters would have recorded at these visits, had the trips been made.
// Returns none if a trip is impossible or a count would be too large.
pub fn recount(visits: [Visit], trips: [Trip]) -> List<Visit>? {
  claim if result is some(counted) { has_same_stops(visits, counted) and explains(counted, trips) }

  var counted = visits.map(visit => Visit { stop: visit.stop, on: 0, off: 0 })
  for trip in trips {
    if not can_ride(visits, trip.from, trip.to) { return none }
    counted[trip.from].on = try Count.of(counted[trip.from].on + trip.riders)
    counted[trip.to].off = try Count.of(counted[trip.to].off + trip.riders)
  }

  counted
}

pub spec fn has_same_stops(a: [Visit], b: [Visit]) -> Bool {
  a.size == b.size and every at in 0..a.size { a[at].stop == b[at].stop }
}
