// A slow, plain reading of the spec, which tries every way that the riders could have traveled.
import ./question { Question }
import ./runs { Count, Visit }

// With so few stops, a generated run often loops.
pub type Stop = a | b | c | d | e
pub type Stops = List<Stop> where 1 <= it.size <= 4
pub type Few = Int where 0 <= it <= 2
pub type TinyRun = List<(Stop, Few, Few)> where it.size <= 4
pub type SmallPrice = Int where -2 <= it <= 2

pub fn visits_of(run: [(Stop, Few, Few)]) -> List<Visit> {
  run.map(((stop, on, off)) => Visit { stop: stop.name, on, off })
}

// Builds a run from one letter for each stop.
pub fn route(stops: Str, ons: [Count], offs: [Count]) -> List<Visit> {
  List.filled_by(stops.size, at => Visit { stop: stops[at..at + 1], on: ons[at], off: offs[at] })
}

// The visits at which one person got on and off.
pub data Rider { from: Int, to: Int }

// Builds a question from one letter for each stop.
pub fn ask(from: Str, to: Str) -> Question {
  Question {
    from: Set.of(from.char_list().map(c => "{c}")),
    to: Set.of(to.char_list().map(c => "{c}")),
  }
}

pub fn question_of(from: [Stop], to: [Stop], both_ways: Bool) -> Question {
  Question { ..ask(letters_of(from), letters_of(to)), both_ways }
}

fn letters_of(stops: [Stop]) -> Text { stops.map(stop => stop.name).join("") }

pub fn chosen_stops(is_chosen: [Bool; 5]) -> List<Stop> {
  Stop.all.filter(stop => is_chosen[Int(stop)])
}

// This mustn't call Question.covers, which it's here to check.
pub fn is_asked_about(question: Question, visits: [Visit], rider: Rider) -> Bool {
  (start, end) = (visits[rider.from].stop, visits[rider.to].stop)
  (question.from.has(start) and question.to.has(end))
    or (question.both_ways and question.from.has(end) and question.to.has(start))
}

pub fn answer_for(question: Question, visits: [Visit], story: [Rider]) -> Int {
  story.count(rider => is_asked_about(question, visits, rider))
}

// Returns every way to give each boarding rider an alighting of their own, with none left over.
pub fn every_story(visits: [Visit]) -> List<List<Rider>> {
  from = visits.find_where(visit => visit.on > 0) else {
    return if visits.all(visit => visit.off == 0) { [[]] } else { [] }
  }

  var stories = List<List<Rider>>()
  for to, visit in visits {
    if to <= from or visit.stop == visits[from].stop or visit.off == 0 { continue }
    var rest = copy visits
    rest[from].on -= 1
    rest[to].off -= 1
    for story in every_story(rest) { stories.push(story + [Rider { from, to }]) }
  }

  stories
}

// Returns every balanced run that's the fewest single changes away, whether up or down.
pub fn nearest_balanced(visits: [Visit]) -> List<List<Visit>> {
  var changes = 0
  loop {
    var found = List<List<Visit>>()
    add_balanced(visits, 0, changes, edit found)
    if not found.is_empty() { return found }
    changes += 1
  }
}

// Returns every balanced run that's no more than `budget` single changes away, with how many it is.
pub fn balanced_within(visits: [Visit], budget: Int) -> List<(List<Visit>, Int)> {
  var all = List<(List<Visit>, Int)>()
  for changes in 0..=budget {
    var found = List<List<Visit>>()
    add_balanced(visits, 0, changes, edit found)
    for balanced in found { all.push((balanced, changes)) }
  }

  all
}

// Tries each way to spend all of `changes` on the counts from `first` on. A visit has two counts.
fn add_balanced(visits: [Visit], first: Int, changes: Int, edit found: List<List<Visit>>) {
  if changes == 0 {
    is_even = visits.sum(visit => visit.on - visit.off) == 0
    if is_even and not every_story(visits).is_empty() { found.push(copy visits) }
    return
  }

  var changed = copy visits
  for place in first..2 * visits.size {
    visit = visits[place / 2]
    counted = if place % 2 == 0 { visit.on } else { visit.off }
    for count in max(counted - changes, 0)..=counted + changes {
      if count == counted { continue }
      if place % 2 == 0 { changed[place / 2].on = count } else { changed[place / 2].off = count }
      add_balanced(changed, place + 1, changes - (count - counted).abs(), edit found)
    }

    changed[place / 2] = visit
  }
}

// For runs that are too long to search. Takes the boardings one at a time from the start, and keeps
// each that can be given an alighting without losing an earlier one. Then does the same for the
// alightings.
pub fn first_come_first_kept(visits: [Visit]) -> List<Visit> {
  var ons = List<Int>(), offs = List<Int>()
  for at, visit in visits {
    ons.grow_by(visit.on, at)
    offs.grow_by(visit.off, at)
  }

  kept_ons =
    those_paired(ons, offs, (from, to) => from < to and visits[from].stop != visits[to].stop)
  kept_offs =
    those_paired(offs, ons, (to, from) => from < to and visits[from].stop != visits[to].stop)
  List.filled_by(visits.size, at => Visit {
    stop: visits[at].stop,
    on: kept_ons.count(place => place == at),
    off: kept_offs.count(place => place == at),
  })
}

fn those_paired(seekers: [Int], partners: [Int], fits: fn(Int, Int) -> Bool) -> List<Int> {
  choices = seekers.map(seeker => partners.map(partner => fits(seeker, partner)))
  var taken_by = Map<Int, Int>(), paired = List<Int>()
  for seeker, place in seekers {
    var tried = Set<Int>()
    if find_partner(seeker, choices, edit taken_by, edit tried) { paired.push(place) }
  }

  paired
}

// Takes a free partner, or one whose holder can find another.
fn find_partner(
  seeker: Int,
  choices: [List<Bool>],
  edit taken_by: Map<Int, Int>,
  edit tried: Set<Int>,
) -> Bool {
  for partner, fits in choices[seeker] {
    if not fits or tried.has(partner) { continue }
    tried.add(partner)
    if not taken_by.has(partner)
        or find_partner(taken_by[partner], choices, edit taken_by, edit tried) {
      taken_by[partner] = seeker
      return true
    }
  }

  false
}
