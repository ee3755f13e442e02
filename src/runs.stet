// What the door counters recorded.

// The solver's capacities are 32 bits wide, and this is the round number that fits.
pub const max_count = 1_000_000_000

pub type Count = Int where 0 <= it <= max_count

// One call at a stop. A run that loops visits the same stop more than once.
pub data Visit { stop: Text, on: Count, off: Count }

// One journey of one bus, with its visits in the order that it made them.
pub data Run { name: Text, visits: List<Visit> }
