// The ranges of the numbers that shape a race.

pub type Positive = Int where 1 <= it
pub type Percent = Int where 0 <= it <= 99
