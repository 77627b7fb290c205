// What the metal is like at one place on the grid. Two copies agree where their spots are equal.
// A cap has 600,000 of them, so each is packed into a number.
pub type Spot = u32

// There's no metal here.
pub const nothing: Spot = 0

pub type Finish = chrome | satin | brass | cherry | turquoise | cream | navy | orange | pine | black

// `outward` and `clockwise` say how far the surface faces each way, from -1 to 1. They're measured
// from the cap's center, so turning a shard doesn't change its spots. `shadow` is from 0 to 1.
pub fn pack(finish: Finish, outward: F64, clockwise: F64, shadow: F64) -> Spot {
  claim result != nothing

  shade = u32((shadow * 63.0).round().to_int_clamped(0, 63))
  (shade << 20) | (u32(Int(finish) + 1) << 16) | (tilt_byte(outward) << 8) | tilt_byte(clockwise)
}

pub fn finish_of(spot: Spot) -> Finish { Finish.all[((spot >> 16) & 15) - 1] }
pub fn outward_of(spot: Spot) -> F64 { (F64((spot >> 8) & 255) - 128.0) / 127.0 }
pub fn clockwise_of(spot: Spot) -> F64 { (F64(spot & 255) - 128.0) / 127.0 }
pub fn shadow_of(spot: Spot) -> F64 { F64(spot >> 20) / 63.0 }

fn tilt_byte(tilt: F64) -> u32 { u32((tilt * 127.0 + 128.5).to_int_clamped(0, 255)) }

test "a spot gives back what was packed in it" (finish: Finish) {
  spot = pack(finish, -1.0, 0.5, 1.0)
  expect finish_of(spot) == finish and outward_of(spot) == -1.0 and shadow_of(spot) == 1.0
  expect clockwise_of(spot).is_near(0.5, 0.01)
}
