import ./model { SmallPrice, Stop, TinyRun, route }
import ./runs

test "a balanced run is left alone" {
  run = route("abcd", [5, 3, 0, 0], [0, 2, 4, 2])
  expect repair(run) == Repair { visits: run, changes: 0 }
  expect repair([]) == Repair { visits: [], changes: 0 }
}

test "spare boardings are dropped from the latest stops" {
  expect repair(route("abcd", [5, 2, 1, 0], [0, 1, 1, 4]))
    == Repair { visits: route("abcd", [5, 1, 0, 0], [0, 1, 1, 4]), changes: 2 }
}

test "equal totals still need repair if riders get off before any got on" {
  expect repair(route("abc", [1, 4, 0], [0, 3, 2]))
    == Repair { visits: route("abc", [1, 2, 0], [0, 1, 2]), changes: 4 }
}

test "nobody rides from a stop to itself, even round a loop" {
  expect repair(route("a", [3], [3])).changes == 6
  expect repair(route("aba", [3, 1, 0], [0, 1, 3]))
    == Repair { visits: route("aba", [1, 1, 0], [0, 1, 1]), changes: 4 }

  // The first rider has to stay on past c, since the second can't get off at b.
  expect repair(route("abcb", [1, 1, 0, 0], [0, 0, 1, 1])).changes == 0
}

test "the largest counts are repaired" {
  most = runs.max_count
  run = route(
    "abcdefg",
    [most, most, most, most, most, most, most],
    [most, most, most, most, most, most, 1],
  )
  expect repair(run).changes == 3 * most - 1
}

test "of all the nearest balanced runs, it's the one that adds nobody and keeps early counts" (
  run: TinyRun,
) {
  counted = model.visits_of(run)
  lowered = model.nearest_balanced(counted).filter(visits => never_rises(counted, visits))
  expected = lowered.max_by(visits => visits.flat_map(visit => [visit.on, visit.off]))
    else panic("lowering counts is always among the smallest repairs")

  repaired = repair(counted)
  expect repaired.visits == expected
  expect repaired.changes
    == counted.sum(visit => visit.on + visit.off) - expected.sum(visit => visit.on + visit.off)
}

fn never_rises(before: [Visit], after: [Visit]) -> Bool {
  every at, visit in after { visit.on <= before[at].on and visit.off <= before[at].off }
}

type Several = Int where 0 <= it <= 9

test "a long run keeps each rider who can be kept without losing an earlier one" (
  run: [(Stop, Several, Several); 20],
  loops: Bool,
) {
  counted = List.filled_by(run.size, at => {
    (stop, on, off) = run[at]
    Visit { stop: if loops { stop.name } else { "{at}" }, on, off }
  })

  for size in 5..=counted.size by 5 {
    expect repair(counted[..size]).visits == model.first_come_first_kept(counted[..size])
  }
}

test "a tie among the largest counts keeps the earlier one" {
  most = runs.max_count
  expect repair(route("abc", [most - 1, most, 0], [0, 0, most])).visits
    == route("abc", [most - 1, 1, 0], [0, 0, most])
  expect repair(route("abc", [most, 0, 0], [0, most - 1, most])).visits
    == route("abc", [most, 0, 0], [0, most - 1, 1])
}

test "no prices vouch for a repair that's larger than it need be" (
  a: [SmallPrice; 3],
  b: [SmallPrice; 3],
) {
  evidence = List.filled_by(3, at => Price { on: a[at], off: b[at] })
  expect not rules_out_fewer(evidence, route("abc", [2, 1, 0], [0, 1, 1]), each(2..6))
}
