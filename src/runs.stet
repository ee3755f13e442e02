// What the door counters recorded.

// The solver's capacities are 32 bits wide, and this is the round number that fits.
pub const max_count = 1_000_000_000

pub type Count = Int where 0 <= it <= max_count

// One call at a stop. A run that loops visits the same stop more than once.
pub data Visit { stop: Text, on: Count, off: Count }

// A name may serve for another run on another date. The date is only a label, and is none if the
// counts have no dates.
pub data RunId { name: Text, date: Text? = none }

pub fn RunId.label(self) -> Text {
  if @date is some(date) { "{@name} ({date})" } else { @name }
}

// One journey of one bus, with its visits in the order that it made them.
pub data Run { id: RunId, visits: List<Visit> }

pub fn boardings(visits: [Visit]) -> Int { visits.sum(visit => visit.on) }
