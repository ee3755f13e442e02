import ./model { Rider, SmallPrice, Stop, ask, chosen_stops, route }
import ./repair

fn range(visits: [Visit], question: Question) -> (Int, Int) {
  (bound(visits, question, :smallest).riders, bound(visits, question, :largest).riders)
}

test "each bound comes with its own table" {
  run = route("abcd", [2, 1, 0, 0], [0, 0, 2, 1])
  expect bound(run, ask("a", "c"), :smallest) == Bound {
    riders: 1,
    trips: [
      Trip { from: 0, to: 2, riders: 1 },
      Trip { from: 0, to: 3, riders: 1 },
      Trip { from: 1, to: 2, riders: 1 },
    ],
  }

  expect bound(run, ask("a", "c"), :largest) == Bound {
    riders: 2,
    trips: [Trip { from: 0, to: 2, riders: 2 }, Trip { from: 1, to: 3, riders: 1 }],
  }
}

test "everyone aboard at a split crosses it" {
  run = route("abcd", [5, 3, 1, 0], [0, 2, 4, 3])
  expect range(run, ask("ab", "cd")) == (6, 6)
  expect range(run, ask("cd", "ab")) == (0, 0)
}

test "a group's bounds aren't the sums of its stops' bounds" {
  run = route("abcd", [1, 1, 0, 0], [0, 0, 1, 1])
  expect range(run, ask("a", "c")) == (0, 1) and range(run, ask("a", "d")) == (0, 1)
  expect range(run, ask("a", "cd")) == (1, 1)
}

test "a loop's riders can't get off where they boarded" {
  run = route("abca", [1, 1, 0, 0], [0, 0, 1, 1])
  expect range(run, ask("a", "c")) == (1, 1)
  expect range(run, ask("a", "a")) == (0, 0)
}

test "a run with nobody on it has empty tables" {
  expect bound(route("ab", [0, 0], [0, 0]), ask("a", "b"), each(Goal.all))
    == Bound { riders: 0, trips: [] }
}

type Place = Int where 0 <= it < 7
type Riders = List<(Place, Place)> where it.size <= 8

// The counts come from real riders, so they balance, and the truth is known.
test "the bounds are the extremes of every possible story" (
  stops: [Stop; 7],
  riders: Riders,
  is_from: [Bool; 5],
  is_to: [Bool; 5],
  both_ways: Bool,
) {
  var visits = stops.map(stop => Visit { stop: stop.name, on: 0, off: 0 }), truth = List<Rider>()
  for (a, b) in riders {
    if stops[a] == stops[b] { continue }
    truth.push(Rider { from: min(a, b), to: max(a, b) })
    visits[min(a, b)].on += 1
    visits[max(a, b)].off += 1
  }

  question = model.question_of(chosen_stops(is_from), chosen_stops(is_to), both_ways)
  stories = model.every_story(visits) + [truth]
  answers = stories.map(story => model.answer_for(question, visits, story))

  (smallest, largest) = range(visits, question)
  expect answers.min() == smallest and answers.max() == largest
  expect repair.repair(visits).changes == 0
}

test "no prices vouch for a bound that another table beats" (
  a: [SmallPrice; 4],
  b: [SmallPrice; 4],
) {
  run = route("abcd", [2, 1, 0, 0], [0, 0, 2, 1])
  evidence = List.filled_by(4, at => Price { on: a[at], off: b[at] })
  expect not rules_out_better(evidence, run, ask("a", "c"), :smallest, 2)
  expect not rules_out_better(evidence, run, ask("a", "c"), :largest, 1)
}
