// The polar grid on which everything is measured. A place on it is a ring, counted outward from the
// pin's hole, and a tick, counted clockwise from three o'clock. A ring is one unit of length wide.
import math { tau }

// Every count divides this, so a copy always lands exactly on the grid, and copies can be compared
// with no tolerance.
pub const full_turn = 2520

pub const ring_count = 240
pub const hole_radius = 16.0
pub const rim_radius = hole_radius + F64(ring_count)

pub const fewest_repeats = 3
pub const most_repeats = 10

pub type Ring = Int where 0 <= it < ring_count
pub type Tick = Int where 0 <= it < full_turn

// How many times a pattern repeats around a cap.
pub type Count = Int where fewest_repeats <= it <= most_repeats

// How many ticks wide one repeat is.
pub fn repeat_width(count: Count) -> Int {
  claim result * count == full_turn
  claim 0 < result <= full_turn / fewest_repeats

  full_turn / count
}

pub fn wrapped(ticks: Int) -> Tick { ticks.floor_mod(full_turn) }

pub fn radians(ticks: Int) -> F64 { F64(ticks) * tau / F64(full_turn) }

// The distance from the center to the middle of a ring.
pub fn radius_of(ring: Int) -> F64 { hole_radius + F64(ring) + 0.5 }

expect repeat_width(7) == 360
expect wrapped(-1) == 2519 and wrapped(2520) == 0
