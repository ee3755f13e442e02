import ./model { Rider, Stop, ask, route }
import ./runs { Count, RunId, Visit }

type Counts = List<(Stop, Count, Count)> where it.size <= 40

// The claims allow a panic when a check fails. This shows that the solver passes them on runs that
// are too large and too badly counted for the model.
test "any counts get answers, within what was counted" (
  counts: Counts,
  from: List<Stop>,
  to: List<Stop>,
  both_ways: Bool,
) {
  visits = counts.map(((stop, on, off)) => Visit { stop: stop.name, on, off })
  question = model.question_of(from, to, both_ways)
  findings = study([Run { id: RunId { name: "1" }, visits }], question, :share(100))

  expect findings.set_aside.is_empty()
  expect 0 <= findings.answer_without_doubt(:smallest) <= findings.answer_without_doubt(:largest)
  expect findings.answer_without_doubt(:largest)
    <= min(visits.sum(visit => visit.on), visits.sum(visit => visit.off))
}

fn doubting(all: [List<Visit>], allowance: Allowance, doubt: Allowance) -> List<Doubted> {
  question = ask("a", "c")
  findings =
    study(all.map(visits => Run { id: RunId { name: "1" }, visits }), question, allowance, doubt)
  findings.solved.map(solved => solved.doubted else panic("the counts were doubted"))
}

test "a budget is what the doubt gives or the run needs, whatever the allowance" {
  all = [route("ac", [20, 0], [0, 19]), route("ac", [9, 0], [0, 5]), route("ac", [9, 0], [0, 4])]
  (doubt, budgets) = each(
    (Allowance.changes(0), [1, 4]),
    (Allowance.changes(3), [3, 4]),
    (Allowance.changes(70), [70, 70]),
    (Allowance.share(10), [3, 4]),
    (Allowance.share(50), [19, 7]),
  )

  expect doubting(all, :changes(4), doubt).map(doubted => doubted.budget) == budgets
}

test "the usual repair is kept if it reaches the bound, though others do too" {
  // Nobody can ride from a to c, and the spare boarding could be dropped at c, b or a.
  counted = route("cbad", [1, 1, 1, 0], [0, 0, 0, 2])
  doubted = doubting([counted], :share(100), :changes(each(0, 5)))[0]
  expect doubted.for_goal(each(Goal.all)).repair
    == Repair { visits: route("cbad", [1, 1, 0, 0], [0, 0, 0, 2]), changes: 1 }
}

type Slips = List<(Size, Bool, Count)> where it.size <= 6
type Parties = List<(Size, Size, Party)> where it.size <= 20
type Party = Int where 0 <= it <= 50_000_000
type Route = List<Stop> where 1 <= it.size <= 20

test "a truth that's within the budget is in the range, and more doubt only widens it" (
  stops: Route,
  parties: Parties,
  slips: Slips,
  from: List<Stop>,
  to: List<Stop>,
  both_ways: Bool,
  more: Count,
) {
  question = model.question_of(from, to, both_ways)
  var actual = stops.map(stop => Visit { stop: stop.name, on: 0, off: 0 }), truth = 0
  for (a, b, riders) in parties {
    start = min(a % stops.size, b % stops.size)
    end = max(a % stops.size, b % stops.size)
    if stops[start] == stops[end] { continue }
    actual[start].on += riders
    actual[end].off += riders
    if model.is_asked_about(question, actual, Rider { from: start, to: end }) { truth += riders }
  }

  var visits = actual
  for (place, is_on, count) in slips {
    edit visit = visits[place % stops.size]
    if is_on { visit.on = count } else { visit.off = count }
  }

  var wrong_by = 0
  for at, visit in visits {
    wrong_by += (visit.on - actual[at].on).abs() + (visit.off - actual[at].off).abs()
  }

  all = [Run { id: RunId { name: "1" }, visits }]
  var narrower = study(all, question, :share(100))
  for limit in [0, wrong_by, wrong_by + more] {
    wider = study(all, question, :share(100), Allowance.changes(limit))
    expect wider.answer(:smallest) <= narrower.answer(:smallest)
    expect wider.answer(:largest) >= narrower.answer(:largest)
    expect limit < wrong_by or wider.answer(:smallest) <= truth <= wider.answer(:largest)
    narrower = wider
  }
}
