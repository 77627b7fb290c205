// The drawing from which a cap is pressed. It's a dish that's turned on a lathe, with shapes
// stamped into it, and it suits any count.
import math { tau }
import ./spot { Finish }

pub data Design { zones: List<Zone>, stamps: List<Stamp> }

// A ring of the dish, which ends at the radius `to`. Its outward slope runs from the first number
// of `slope` to the second.
pub data Zone { to: F64, slope: (F64, F64), finish: Finish = :chrome }

// A rounded shape, such as a spoke, a slot or a bolt.
pub data Stamp {
  // The radii at which it begins and ends.
  span: (F64, F64),
  // Its width at each end, as a share of the distance from one of these stamps to the next.
  width: (F64, F64) = (0.9, 0.9),
  widest: F64 = 200.0,
  corner: F64 = 100.0,
  // How many there are in each repeat, and how far round the first is, as a share of that distance.
  times: Int = 1,
  offset: F64 = 0.0,
  // How far its outer end is swept round, in radians.
  twist: F64 = 0.0,
  height: F64 = 5.0,
  bevel: F64 = 7.0,
  face: Face = :bare,
}

pub type Face = bare | coated(Finish) | vent

// How far inside the nearest of these stamps a point is, which is negative outside. `phase` is the
// point's angle as a share of a repeat.
pub fn Stamp.depth_at(self, count: Int, radius: F64, phase: F64) -> F64 {
  (inner, outer) = @span
  along = ((radius - inner) / (outer - inner)).clamp(0.0, 1.0)
  pitch = tau / F64(count * @times)
  steps = phase * F64(@times) - @offset - @twist * along / pitch
  aside = (steps - steps.round()).abs() * pitch * radius
  half_width = min(between(@width, along) * pitch * radius, @widest) / 2.0
  corner = min(@corner, min(half_width, (outer - inner) / 2.0))

  past_side = aside - half_width + corner
  past_end = max(inner - radius, radius - outer) + corner
  if past_side > 0.0 and past_end > 0.0 {
    return corner - (past_side * past_side + past_end * past_end).sqrt()
  }

  corner - max(past_side, past_end)
}

pub fn between(ends: (F64, F64), along: F64) -> F64 { ends.0 + (ends.1 - ends.0) * along }

test "a bolt is a circle" {
  bolt = Stamp { span: (90.0, 110.0), widest: 20.0 }
  expect bolt.depth_at(5, 100.0, each(0.0, 1.0)) == 10.0
  expect bolt.depth_at(5, 113.0, 0.0) == -3.0
  expect bolt.depth_at(5, 100.0, 0.1).is_near(-2.566, 0.001)
}
