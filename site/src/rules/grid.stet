// The polar grid on which everything is measured. A place on it is a ring, counted outward from the
// pin's hole, and a tick, counted clockwise from three o'clock. A ring is one unit of length wide.
import math { tau }
import ./point { Point }

// Every count divides this, so a copy always lands exactly on the grid, and copies can be compared
// with no tolerance.
pub const full_turn = 2520

pub const ring_count = 240
pub const hole_radius = 16.0
pub const rim_radius = hole_radius + F64(ring_count)

pub const fewest_repeats = 3
pub const most_repeats = 10

pub type Ring = Int where 0 <= it < ring_count
pub type Tick = Int where 0 <= it < full_turn

// How many times a pattern repeats around a cap.
pub type Count = Int where fewest_repeats <= it <= most_repeats

// How many ticks wide one repeat is.
pub fn repeat_width(count: Count) -> Int {
  claim result * count == full_turn
  claim 0 < result <= full_turn / fewest_repeats

  full_turn / count
}

pub fn wrapped(ticks: Int) -> Tick { ticks.floor_mod(full_turn) }

pub fn radians(ticks: Int) -> F64 { F64(ticks) * tau / F64(full_turn) }

// The distance from the center to the middle of a ring.
pub fn radius_of(ring: Int) -> F64 { hole_radius + F64(ring) + 0.5 }

pub fn ring_at(radius: F64) -> Ring? {
  if hole_radius <= radius < rim_radius {
    (radius - hole_radius).to_int_clamped(0, ring_count - 1)
  } else {
    none
  }
}

pub fn point_at(radius: F64, tick: Int) -> Point {
  Point { x: radians(tick).cos(), y: radians(tick).sin() } * radius
}

// The ticks in the first eighth of a turn, by their slopes. Every pixel needs its tick in every
// frame, and looking it up is much quicker than an arc tangent.
const slope_steps = 2048

const ticks_by_slope: List<u16> = List.filled_by(slope_steps + 1, step => {
  u16(((F64(step) / F64(slope_steps)).atan() / radians(1)).round().to_int_clamped(0, full_turn))
})

// The tick in the direction of a point.
pub fn tick_toward(x: F64, y: F64) -> Tick {
  (across, down) = (x.abs(), y.abs())
  if across + down == 0.0 { return 0 }
  slope = if down < across { down / across } else { across / down }
  eighth = Int(ticks_by_slope[(slope * F64(slope_steps) + 0.5).to_int_clamped(0, slope_steps)])
  quarter = if down < across { eighth } else { full_turn / 4 - eighth }
  half = if x < 0.0 { full_turn / 2 - quarter } else { quarter }
  if y < 0.0 and half > 0 { full_turn - half } else { half }
}

test "every tick is found again from its point" {
  for tick in 0..full_turn {
    point = point_at(100.0, tick)
    expect tick_toward(point.x, point.y) == tick
  }
}

expect tick_toward(0.0, 5.0) == 630

expect ring_at(15.9) is none
  and ring_at(16.9) == 0
  and ring_at(255.9) == 239
  and ring_at(256.0) is none

expect repeat_width(7) == 360
expect wrapped(-1) == 2519 and wrapped(2520) == 0
