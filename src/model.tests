// A slow, plain reading of the spec, which tries every way that the riders could have traveled.
import ./runs { Count, Visit }

// With so few stops, a generated run often loops.
pub type Stop = a | b | c | d | e
pub type Few = Int where 0 <= it <= 2
pub type SmallRun = List<(Stop, Few, Few)> where it.size <= 5

pub fn visits_of(run: [(Stop, Few, Few)]) -> List<Visit> {
  run.map(((stop, on, off)) => Visit { stop: stop.name, on, off })
}

// Builds a run from one letter for each stop.
pub fn route(stops: Str, ons: [Count], offs: [Count]) -> List<Visit> {
  List.filled_by(stops.size, at => Visit { stop: stops[at..at + 1], on: ons[at], off: offs[at] })
}

// The visits at which one person got on and off.
pub data Rider { from: Int, to: Int }

// Returns every way to give each boarding rider an alighting of their own, with none left over.
pub fn every_story(visits: [Visit]) -> List<List<Rider>> {
  from = visits.find_where(visit => visit.on > 0) else {
    return if visits.all(visit => visit.off == 0) { [[]] } else { [] }
  }

  var stories = List<List<Rider>>()
  for to, visit in visits {
    if to <= from or visit.stop == visits[from].stop or visit.off == 0 { continue }
    var rest = copy visits
    rest[from].on -= 1
    rest[to].off -= 1
    for story in every_story(rest) { stories.push(story + [Rider { from, to }]) }
  }

  stories
}

// Returns every balanced run that's the fewest single changes away, whether up or down.
pub fn nearest_balanced(visits: [Visit]) -> List<List<Visit>> {
  var changes = 0
  loop {
    var found = List<List<Visit>>()
    add_balanced(visits, 0, changes, edit found)
    if not found.is_empty() { return found }
    changes += 1
  }
}

// Tries each way to spend all of `changes` on the counts from `first` on. A visit has two counts.
fn add_balanced(visits: [Visit], first: Int, changes: Int, edit found: List<List<Visit>>) {
  if changes == 0 {
    is_even = visits.sum(visit => visit.on - visit.off) == 0
    if is_even and not every_story(visits).is_empty() { found.push(copy visits) }
    return
  }

  var changed = copy visits
  for place in first..2 * visits.size {
    visit = visits[place / 2]
    counted = if place % 2 == 0 { visit.on } else { visit.off }
    for count in max(counted - changes, 0)..=counted + changes {
      if count == counted { continue }
      if place % 2 == 0 { changed[place / 2].on = count } else { changed[place / 2].off = count }
      add_balanced(changed, place + 1, changes - (count - counted).abs(), edit found)
    }

    changed[place / 2] = visit
  }
}
