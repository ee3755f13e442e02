import ./model { Stop }
import ./runs { Count, RunId, Visit }

type Counts = List<(Stop, Count, Count)> where it.size <= 40

// The claims allow a panic when a check fails. This shows that the solver passes them on runs that
// are too large and too badly counted for the model.
test "any counts get answers, within what was counted" (
  counts: Counts,
  from: List<Stop>,
  to: List<Stop>,
  both_ways: Bool,
) {
  visits = counts.map(((stop, on, off)) => Visit { stop: stop.name, on, off })
  question = Question { from: names(from), to: names(to), both_ways }
  findings = study([Run { id: RunId { name: "1" }, visits }], question, :share(100))

  expect findings.set_aside.is_empty()
  expect 0 <= findings.riders(:smallest) <= findings.riders(:largest)
  expect findings.riders(:largest)
    <= min(visits.sum(visit => visit.on), visits.sum(visit => visit.off))
}

fn names(stops: [Stop]) -> Set<Text> { Set.of(stops.map(stop => "{stop.name}")) }
