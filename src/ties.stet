// Shows that, of the repairs that lower counts, the solver's keeps the earliest.
//
// Give each visit a weight, from the run's size for the first down to 1 for the last. The evidence
// prices every lowered count at its weight or more, and every count that's left at its weight or
// less. Each trip's fare is 0, and no ride's is higher. So keeping one more rider at any visit
// would mean losing one at a visit that's no later.
part of repair

// Up to any point in the run, no way of lowering the counts until they balance keeps more
// boardings, or more alightings.
pub spec fn keeps_earliest(counted: [Visit], repaired: [Visit]) -> Bool {
  every other: List<Visit> {
    every table: List<Trip> {
      if only_lowers(counted, other) and explains(other, table) { is_never_ahead(other, repaired) }
    }
  }
}

spec fn is_never_ahead(a: [Visit], b: [Visit]) -> Bool {
  a.size == b.size and every end in 0..=a.size {
    a[..end].sum(visit => visit.on) <= b[..end].sum(visit => visit.on)
      and a[..end].sum(visit => visit.off) <= b[..end].sum(visit => visit.off)
  }
}

fn rules_out_earlier(evidence: [Price], counted: [Visit], repaired: [Visit], kept: [Trip]) -> Bool {
  proved require only_lowers(counted, repaired), explains(repaired, kept)
  claim if result { keeps_earliest(counted, repaired) }

  if evidence.size != counted.size { return false }
  if not check_weights(evidence, counted, repaired) { return false }
  if not prices.check_fares(evidence, counted, (_, _) => 0) { return false }
  if not kept.all(trip => evidence[trip.from].on + evidence[trip.to].off == 0) { return false }

  proof nothing_is_earlier(evidence, counted, repaired, kept)
  true
}

fn fits_weight(price: Int, weight: Int, counted: Count, repaired: Count) -> Bool {
  (repaired == counted or price >= weight) and (repaired == 0 or price <= weight)
}

spec fn fits_weights(evidence: [Price], counted: [Visit], repaired: [Visit]) -> Bool {
  evidence.size == counted.size == repaired.size and every at in 0..counted.size {
    fits_weight(evidence[at].on, counted.size - at, counted[at].on, repaired[at].on)
      and fits_weight(evidence[at].off, counted.size - at, counted[at].off, repaired[at].off)
  }
}

fn check_weights(evidence: [Price], counted: [Visit], repaired: [Visit]) -> Bool {
  require evidence.size == counted.size, repaired.size == counted.size
  claim if result { fits_weights(evidence, counted, repaired) }

  for at in 0..counted.size {
    weight = counted.size - at
    if not fits_weight(evidence[at].on, weight, counted[at].on, repaired[at].on) { return false }
    if not fits_weight(evidence[at].off, weight, counted[at].off, repaired[at].off) { return false }
  }

  true
}

proof fn unchanged_is_earliest(counted: [Visit]) { claim keeps_earliest(counted, counted) }

spec fn vouches_for(evidence: [Price], counted: [Visit], repaired: [Visit], kept: [Trip]) -> Bool {
  only_lowers(counted, repaired)
    and explains(repaired, kept)
    and fits_weights(evidence, counted, repaired)
    and no_fare_is_above_zero(evidence, counted)
    and every trip in kept { fare(evidence, trip.from, trip.to) == 0 }
}

proof fn nothing_is_earlier(evidence: [Price], counted: [Visit], repaired: [Visit], kept: [Trip]) {
  require vouches_for(evidence, counted, repaired, kept)
  claim keeps_earliest(counted, repaired)

  prove every other: List<Visit> {
    every table: List<Trip> {
      if only_lowers(counted, other) and explains(other, table) { is_never_ahead(other, repaired) }
    }
  } by {
    if only_lowers(counted, other) and explains(other, table) {
      prove every end in 0..=other.size {
        other[..end].sum(visit => visit.on) <= repaired[..end].sum(visit => visit.on)
          and other[..end].sum(visit => visit.off) <= repaired[..end].sum(visit => visit.off)
      } by {
        no_lead(evidence, counted, repaired, kept, other, table, :on, end)
        no_lead(evidence, counted, repaired, kept, other, table, :off, end)
        lead_is_difference(other, repaired, end, other.size)
      }
    }
  }
}

type Door = on | off

// How many more `a` counts than `b` at one visit, if that comes before `end`.
spec fn lead_at(a: [Visit], b: [Visit], door: Door, end: Int, at: Int) -> Int {
  if not (0 <= at < min(a.size, b.size) and at < end) { return 0 }
  match door {
    :on => a[at].on - b[at].on
    :off => a[at].off - b[at].off
  }
}

// Rounds a price to 1, 0 or -1, which leaves just the bottleneck that holds back the counts whose
// weight is above `level`.
spec fn rounded(price: Price, door: Door, level: Int) -> Price {
  match door {
    :on => Price {
      on: if price.on > level { 1 } else { 0 },
      off: if price.off < -level { -1 } else { 0 },
    }
    :off => Price {
      on: if price.on < -level { -1 } else { 0 },
      off: if price.off > level { 1 } else { 0 },
    }
  }
}

// At the rounded prices the repair is worth 0, and other balanced counts are worth 0 at most. Any
// lead that they had would make them worth more.
proof fn no_lead(
  evidence: [Price],
  counted: [Visit],
  repaired: [Visit],
  kept: [Trip],
  other: [Visit],
  table: [Trip],
  door: Door,
  end: Int,
) {
  require vouches_for(evidence, counted, repaired, kept)
  require only_lowers(counted, other), explains(other, table), 0 <= end <= counted.size
  claim range_list(0, counted.size).sum(at => lead_at(other, repaired, door, end, at)) <= 0

  cut = evidence.map(price => rounded(price, door, counted.size - end))
  balanced_is_worthless(cut, counted, other, table)
  free_trips_are_worthless(cut, repaired, kept)

  // The other counts can't be higher where the repair kept everyone, or lower where it kept nobody.
  prove every at in 0..counted.size {
    lead_at(other, repaired, door, end, at) + worth_at(cut, repaired, at)
      <= worth_at(cut, other, at)
  }

  sum_le(
    range_list(0, counted.size),
    at => lead_at(other, repaired, door, end, at) + worth_at(cut, repaired, at),
    at => worth_at(cut, other, at),
  )
}

proof fn free_trips_are_worthless(evidence: [Price], visits: [Visit], table: [Trip]) {
  require evidence.size == visits.size, explains(visits, table)
  require every trip in table { fare(evidence, trip.from, trip.to) == 0 }
  claim worth(evidence, visits) == 0

  prices.fares_add_up(evidence, visits, table)
}

proof fn lead_is_difference(a: [Visit], b: [Visit], end: Int, size: Int) {
  require 0 <= end, 0 <= size <= a.size, a.size == b.size

  spec last = min(end, size)
  claim range_list(0, size).sum(at => lead_at(a, b, :on, end, at))
    == a[..last].sum(visit => visit.on) - b[..last].sum(visit => visit.on)
  claim range_list(0, size).sum(at => lead_at(a, b, :off, end, at))
    == a[..last].sum(visit => visit.off) - b[..last].sum(visit => visit.off)

  if size > 0 { lead_is_difference(a, b, end, size - 1) }
}
