// Lengths are whole millimetres and weights are whole grams. The limits are far beyond any kiln.

pub type Length = Int where 1 <= it <= 100_000
pub type Distance = Int where 0 <= it <= 100_000
pub type Offset = Int where -100_000 <= it <= 100_000
pub type Weight = Int where 1 <= it <= 1_000_000_000
pub type WeightLimit = Int where 0 <= it <= 1_000_000_000
