import ./model { TinyRun, ask, chosen_stops, route }
import ./runs { max_count }

fn range(counted: [Visit], budget: Int, question: Question) -> (Int, Int) {
  (
    doubted_bound(counted, budget, question, :smallest).bound.riders,
    doubted_bound(counted, budget, question, :largest).bound.riders,
  )
}

test "a run that balances needs two changes for each rider, so an odd one is left over" {
  run = route("ab", [4, 0], [0, 4])
  expect range(run, each(0, 1), ask("a", "b")) == (4, 4)
  expect range(run, each(2, 3), ask("a", "b")) == (3, 5)
  expect range(run, 100, ask("a", "b")) == (0, 54)
}

test "a count is raised from 0, but only for a ride that's possible" {
  run = route("aba", [0, 0, 0], [0, 0, 0])
  expect doubted_bound(run, 5, ask("b", "a"), :largest).repair
    == Repair { visits: route("aba", [0, 2, 0], [0, 0, 2]), changes: 4 }
  expect range(run, 5, ask("a", "a")) == (0, 0)
  expect range(route("ab", [0, 0], [0, 0]), 5, ask("b", "a")) == (0, 0)
  expect range(route("a", [3], [2]), 9, ask("a", "a")) == (0, 0)
  expect range([], 9, ask("a", "b")) == (0, 0)
}

test "two changes can be worth more than one rider" {
  // With one more on at a and one more off at f, the trips can be a to c, b to e and d to f.
  run = route("abcdef", [0, 1, 0, 1, 0, 0], [0, 0, 1, 0, 1, 0])
  expect range(run, 0, ask("ad", "cf")) == (0, 0)
  expect range(run, 2, ask("ad", "cf")) == (0, 2)
}

test "no count is raised past the limit, even by a budget that's too large for 32 bits" {
  run = route("abcd", [max_count, 0, 0, 0], [0, 0, 0, max_count - 1])
  expect range(run, 50 * max_count, ask("a", "bcd")) == (0, max_count)
  expect doubted_bound(run, 50 * max_count, ask("ab", "cd"), :largest).repair == Repair {
    visits: route("abcd", [max_count, max_count, 0, 0], [0, 0, max_count, max_count]),
    changes: 2 * max_count + 1,
  }
}

type Slack = Int where 0 <= it <= 3

test "it's the best story of any counts in the budget, by riders asked, changes and riders in all" (
  run: TinyRun,
  slack: Slack,
  is_from: [Bool; 5],
  is_to: [Bool; 5],
  both_ways: Bool,
) {
  counted = model.visits_of(run)
  budget = repair.repair(counted).changes + slack
  question = model.question_of(chosen_stops(is_from), chosen_stops(is_to), both_ways)
  var outcomes = List<(Int, Int, Int)>()
  for (visits, changes) in model.balanced_within(counted, budget) {
    for story in model.every_story(visits) {
      outcomes.push((model.answer_for(question, visits, story), changes, story.size))
    }
  }

  for (goal, sign) in [(Goal.smallest, 1), (Goal.largest, -1)] {
    found = doubted_bound(counted, budget, question, goal)
    expect outcomes.min_by(((asked, changes, riders)) => (sign * asked, changes, riders))
      == (found.bound.riders, found.repair.changes, found.repair.visits.sum(visit => visit.on))
  }
}
