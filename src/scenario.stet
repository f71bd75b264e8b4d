// What a run is given: the machine, its receivers, their traffic and their scripts.

// Two of these add up without overflow.
pub const max_number = 1_000_000_000_000_000_000

// A time, counted from the start of the run, or a length of time.
pub type Ticks = Int where 0 <= it <= max_number
pub type Positive = Int where 1 <= it <= max_number
