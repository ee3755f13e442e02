// Shows that no table within the budget is better than the solver's, without trying the others.
//
// The evidence has prices for the counts, as in prices.stet, and one more for each change. No
// ride's fare is above its cost, and the solver's table pays just what it costs. Moving any count
// from where the solver left it adds at least as much in changes as it saves in fares. And a change
// is only priced above its cost if the budget is spent, so that no other table has more changes.
part of doubted_bounds

// Each aim settles the ties of the one before, by adding a cost to it.
table Aim        | change_cost: i32 | rider_cost: i32 {
  best_answer    | 0                | 0
  fewest_changes | 1                | 0
  fewest_riders  | 1                | 1
}

// Any better table is reached by steps that alter the changes by 2 and the riders by 1 at most, or
// else just the riders, by 2. So at this cost for a rider who's asked about, the table that's
// cheapest for the last aim is cheapest for all three.
const asked_cost = 4

fn ride_cost(
  visits: [Visit],
  question: Question,
  goal: Goal,
  aim: Aim,
  from: Size,
  to: Size,
) -> i32 {
  is_covered = question.covers(visits[from].stop, visits[to].stop)
  aim.rider_cost + if is_covered { asked_cost * goal.cost } else { 0 }
}

spec fn table_cost(
  visits: [Visit],
  question: Question,
  goal: Goal,
  aim: Aim,
  table: [Trip],
) -> Int {
  asked_cost * goal.cost * riders_asked(question, visits, table)
    + aim.rider_cost * all_riders(table)
}

spec fn is_cheapest(
  counted: [Visit],
  budget: Int,
  question: Question,
  goal: Goal,
  aim: Aim,
  found: DoubtedBound,
) -> Bool {
  every other: List<Visit> {
    every table: List<Trip> {
      if is_within_budget(counted, budget, other, table) {
        table_cost(other, question, goal, aim, table)
            + aim.change_cost * changes_between(counted, other)
          >= table_cost(found.repair.visits, question, goal, aim, found.bound.trips)
            + aim.change_cost * found.repair.changes
      }
    }
  }
}

fn rules_out_cheaper(
  evidence: BudgetPrices,
  counted: [Visit],
  budget: Int,
  question: Question,
  goal: Goal,
  aim: Aim,
  found: DoubtedBound,
) -> Bool {
  proved require matches_its_table(counted, budget, question, found)
  claim if result { is_cheapest(counted, budget, question, goal, aim, found) }

  if evidence.counts.size != counted.size or evidence.change < 2 * aim.change_cost { return false }
  if evidence.change > 2 * aim.change_cost and budget - found.repair.changes >= 2 { return false }
  if not check_counts(evidence, counted, found.repair.visits) { return false }

  are_fares_low = prices.check_fares(evidence.counts, counted, (from, to) => {
    2 * ride_cost(counted, question, goal, aim, from, to)
  })

  if not are_fares_low { return false }

  riders = found.bound.trips.sum(trip => Int(trip.riders))
  cost = asked_cost * goal.cost * found.bound.riders + aim.rider_cost * riders
  if prices.add_up(evidence.counts, found.repair.visits) != 2 * cost { return false }

  prove is_cheapest(counted, budget, question, goal, aim, found) by {
    nothing_is_cheaper(evidence, counted, budget, question, goal, aim, found)
  }

  true
}

// Nothing is saved by raising the count or by lowering it.
fn is_settled(price: Int, change_price: Int, counted: Count, changed: Count) -> Bool {
  raising = price + if changed < counted { -change_price } else { change_price }
  lowering = -price + if changed > counted { -change_price } else { change_price }
  (changed == max_count or raising >= 0) and (changed == 0 or lowering >= 0)
}

spec fn saves_nothing(price: Int, change_price: Int, counted: Int, changed: Int) -> Bool {
  every other in 0..=max_count {
    price * changed + change_price * (counted - changed).abs()
      <= price * other + change_price * (counted - other).abs()
  }
}

spec fn no_count_saves(evidence: BudgetPrices, counted: [Visit], changed: [Visit]) -> Bool {
  evidence.counts.size == counted.size == changed.size and every at in 0..counted.size {
    saves_nothing(evidence.counts[at].on, evidence.change, counted[at].on, changed[at].on)
      and saves_nothing(evidence.counts[at].off, evidence.change, counted[at].off, changed[at].off)
  }
}

fn check_counts(evidence: BudgetPrices, counted: [Visit], changed: [Visit]) -> Bool {
  require evidence.counts.size == counted.size, changed.size == counted.size, evidence.change >= 0
  claim if result { no_count_saves(evidence, counted, changed) }

  for at, price in evidence.counts {
    if not is_settled(price.on, evidence.change, counted[at].on, changed[at].on) { return false }
    if not is_settled(price.off, evidence.change, counted[at].off, changed[at].off) { return false }
  }

  true
}

spec fn no_fare_is_above_cost(
  evidence: [Price],
  visits: [Visit],
  question: Question,
  goal: Goal,
  aim: Aim,
) -> Bool {
  every from in 0..visits.size {
    every to in 0..visits.size {
      if is_ride(visits, from, to) {
        fare(evidence, from, to)
          <= 2 * aim.rider_cost
            + if is_asked(question, visits, from, to) { 2 * asked_cost * goal.cost } else { 0 }
      }
    }
  }
}

proof fn nothing_is_cheaper(
  evidence: BudgetPrices,
  counted: [Visit],
  budget: Int,
  question: Question,
  goal: Goal,
  aim: Aim,
  found: DoubtedBound,
) {
  require matches_its_table(counted, budget, question, found)
  require no_count_saves(evidence, counted, found.repair.visits)
  require no_fare_is_above_cost(evidence.counts, counted, question, goal, aim)
  require evidence.change >= 2 * aim.change_cost
  require evidence.change == 2 * aim.change_cost or budget - found.repair.changes < 2
  require worth(evidence.counts, found.repair.visits)
    == 2 * table_cost(found.repair.visits, question, goal, aim, found.bound.trips)
  claim is_cheapest(counted, budget, question, goal, aim, found)

  changes_keep_parity(counted, found.repair.visits, found.bound.trips)
  prove every other: List<Visit> {
    every table: List<Trip> {
      if is_within_budget(counted, budget, other, table) {
        table_cost(other, question, goal, aim, table)
            + aim.change_cost * changes_between(counted, other)
          >= table_cost(found.repair.visits, question, goal, aim, found.bound.trips)
            + aim.change_cost * found.repair.changes
      }
    }
  } by {
    if is_within_budget(counted, budget, other, table) {
      costs_at_least_worth(evidence.counts, counted, question, goal, aim, other, table)
      changes_cover_savings(evidence, counted, found.repair.visits, other, counted.size)
      changes_keep_parity(counted, other, table)
    }
  }
}

proof fn costs_at_least_worth(
  evidence: [Price],
  counted: [Visit],
  question: Question,
  goal: Goal,
  aim: Aim,
  other: [Visit],
  table: [Trip],
) {
  require evidence.size == counted.size, has_same_stops(counted, other), explains(other, table)
  require no_fare_is_above_cost(evidence, counted, question, goal, aim)
  claim 2 * table_cost(other, question, goal, aim, table) >= worth(evidence, other)

  prices.fares_add_up(evidence, other, table)
  sum_le(
    table,
    trip => fare(evidence, trip.from, trip.to) * trip.riders,
    trip => 2 * asked_cost * goal.cost
        * (if is_asked(question, other, trip.from, trip.to) { trip.riders } else { 0 })
      + 2 * aim.rider_cost * trip.riders,
  )
}

proof fn changes_cover_savings(
  evidence: BudgetPrices,
  counted: [Visit],
  changed: [Visit],
  other: [Visit],
  end: Int,
) {
  require no_count_saves(evidence, counted, changed), 0 <= end <= counted.size == other.size
  claim range_list(0, end).sum(at => worth_at(evidence.counts, changed, at))
      + evidence.change * range_list(0, end).sum(at => changes_at(counted, changed, at))
    <= range_list(0, end).sum(at => worth_at(evidence.counts, other, at))
      + evidence.change * range_list(0, end).sum(at => changes_at(counted, other, at))

  if end > 0 {
    changes_cover_savings(evidence, counted, changed, other, end - 1)
  }
}

// Balanced counts have as many ons as offs, so the changes that lead to them are always odd, or
// always even. That's why a budget with one change left is spent.
proof fn changes_keep_parity(counted: [Visit], other: [Visit], table: [Trip]) {
  require has_same_stops(counted, other), explains(other, table)
  claim (changes_between(counted, other) + counted.sum(visit => visit.on + visit.off)) % 2 == 0

  surplus = counted.map(_ => Price { on: 1, off: -1 })
  prices.fares_add_up(surplus, other, table)
  prove worth(surplus, other) == 0
  parity_up_to(surplus, counted, other, counted.size)
}

proof fn parity_up_to(surplus: [Price], counted: [Visit], other: [Visit], end: Int) {
  require surplus.size == counted.size == other.size, 0 <= end <= counted.size
  require every price in surplus { price.on == 1 and price.off == -1 }
  claim (
    range_list(0, end).sum(at => changes_at(counted, other, at))
      + range_list(0, end).sum(at => worth_at(surplus, other, at))
      + counted[..end].sum(visit => visit.on + visit.off)
  ) % 2 == 0

  if end > 0 { parity_up_to(surplus, counted, other, end - 1) }
}
