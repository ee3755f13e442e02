// Which riders the analyst is asking about.
import ./runs { Visit }
import ./trips { Trip }

// The riders who boarded at any stop in `from`, and got off at any stop in `to`.
pub data Question { from: Set<Text>, to: Set<Text> }

pub fn Question.covers(self, boarded_at: Str, got_off_at: Str) -> Bool {
  @from.has(boarded_at) and @to.has(got_off_at)
}

pub spec fn is_asked(question: Question, visits: [Visit], from: Int, to: Int) -> Bool {
  0 <= from < visits.size
    and 0 <= to < visits.size
    and question.from.has(visits[from].stop)
    and question.to.has(visits[to].stop)
}

pub spec fn riders_asked(question: Question, visits: [Visit], table: [Trip]) -> Int {
  table.sum(trip => if is_asked(question, visits, trip.from, trip.to) { trip.riders } else { 0 })
}

pub fn Question.riders(self, visits: [Visit], table: [Trip]) -> Int {
  claim result == riders_asked(self, visits, table)

  table.sum(trip => if @covers(visits[trip.from].stop, visits[trip.to].stop) {
    Int(trip.riders)
  } else {
    0
  })
}
