// Which riders the analyst is asking about.
import ./runs { Run, Visit }
import ./trips { Trip }

// The riders who boarded at any stop in `from`, and got off at any stop in `to`. With `both_ways`,
// so are those who made the opposite trip, and one who fits both descriptions counts once.
pub data Question { from: Set<Text>, to: Set<Text>, both_ways: Bool = false }

// Each group's name, and its stops.
pub type Groups = Map<Text, List<Text>>

pub type NameError = unknown(Text) | ambiguous(Text) | unknown_member(group: Text, stop: Text)

pub fn NameError.message(self) -> Text {
  match self {
    :unknown(name) => "there's no stop or group called \"{name}\""
    :ambiguous(name) => "\"{name}\" is both a stop and a group, so rename the group"
    :unknown_member(group, stop) => "group \"{group}\" has the stop \"{stop}\", which is on no run"
  }
}

spec fn is_served(all: [Run], stop: Text) -> Bool {
  any run in all {
    any visit in run.visits { visit.stop == stop }
  }
}

// Each name is a stop or a group, but not both, and a group has only stops that are on some run.
pub spec fn are_clear(names: [Text], all: [Run], groups: Groups) -> Bool {
  every name in names {
    is_served(all, name) != groups.has(name)
      and if groups.get(name) is some(members) {
        every stop in members { is_served(all, stop) }
      }
  }
}

// The stops are those that are named, or are in a group that's named, and no others.
pub spec fn stand_for(names: [Text], groups: Groups, stops: Set<Text>) -> Bool {
  every stop: Text {
    stops.has(stop) == any name in names { takes_in(name, groups, stop) }
  }
}

spec fn takes_in(name: Text, groups: Groups, stop: Text) -> Bool {
  if groups.get(name) is some(members) { members.has(stop) } else { name == stop }
}

// A name that matches nothing is refused, since a slip in one would quietly lower the answers.
pub fn ask(all: [Run], groups: Groups, from: [Text], to: [Text], both_ways: Bool) -> Question {
  claim succeeds == (are_clear(from, all, groups) and are_clear(to, all, groups))
  claim if succeeds {
    stand_for(from, groups, result.from)
      and stand_for(to, groups, result.to)
      and result.both_ways == both_ways
  }

  // A stop that no bus called at is never answered for as though nobody had used it.
  claim if succeeds {
    every stop: Text {
      if result.from.has(stop) or result.to.has(stop) { is_served(all, stop) }
    }
  }

  served = stops_served(all)
  Question {
    from: stops_named(from, groups, served),
    to: stops_named(to, groups, served),
    both_ways,
  }
}

fn stops_served(all: [Run]) -> Set<Text> {
  claim every stop: Text { result.has(stop) == is_served(all, stop) }

  var served = Set<Text>()
  for run in all {
    for visit in run.visits { served.add(visit.stop) }
  }

  served
}

fn stops_named(names: [Text], groups: Groups, served: Set<Text>) -> Set<Text> {
  claim if succeeds { stand_for(names, groups, result) }
  claim succeeds == every name in names {
    served.has(name) != groups.has(name)
      and if groups.get(name) is some(members) {
        every stop in members { served.has(stop) }
      }
  }

  var stops = Set<Text>()
  for name in names {
    if groups.get(name) is some(members) {
      if served.has(name) { fail NameError.ambiguous(name) }
      for stop in members {
        if not served.has(stop) { fail NameError.unknown_member(name, stop) }
        stops.add(stop)
      }
    } else {
      if not served.has(name) { fail NameError.unknown(name) }
      stops.add(name)
    }
  }

  stops
}

pub fn Question.covers(self, boarded_at: Str, got_off_at: Str) -> Bool {
  (@from.has(boarded_at) and @to.has(got_off_at))
    or (@both_ways and @to.has(boarded_at) and @from.has(got_off_at))
}

pub spec fn is_asked(question: Question, visits: [Visit], from: Int, to: Int) -> Bool {
  if not (0 <= from < visits.size and 0 <= to < visits.size) { return false }
  is_out = question.from.has(visits[from].stop) and question.to.has(visits[to].stop)
  is_back = question.to.has(visits[from].stop) and question.from.has(visits[to].stop)
  is_out or (question.both_ways and is_back)
}

pub spec fn riders_asked(question: Question, visits: [Visit], table: [Trip]) -> Int {
  table.sum(trip => if is_asked(question, visits, trip.from, trip.to) { trip.riders } else { 0 })
}

pub fn Question.riders(self, visits: [Visit], table: [Trip]) -> Int {
  claim result == riders_asked(self, visits, table)

  table.sum(trip => if @covers(visits[trip.from].stop, visits[trip.to].stop) {
    Int(trip.riders)
  } else {
    0
  })
}
