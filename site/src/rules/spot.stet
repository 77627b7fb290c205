// What the metal is like at one place on the grid. Two copies agree where their spots are equal.
pub type Spot = u32

// There's no metal here.
pub const nothing: Spot = 0
