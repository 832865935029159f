// What the generated scenarios draw. The numbers are small, so that events often meet.

pub type Moments = u8 where it <= 20
pub type Gap = u8 where it <= 7

// What the operator types, each word after a gap of some seconds.
pub type Word = pause | resume | stop | halt | size
pub type Words = List<(Gap, Word)> where it.size <= 12
