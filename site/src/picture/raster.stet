// Turns metal on the polar grid into pixels.
import ../rules/bench { Placement }
import ../rules/cap { Cap }
import ../rules/grid { Ring, Tick, rim_radius, ring_at, tick_toward, wrapped }
import ../rules/outline { bounds }
import ../rules/point { Point }
import ../rules/pose { Pose }
import ../rules/spot { Spot, nothing }
import ./light { Color, lit }

// A picture of a box on the bench, with `scale` pixels to a unit, and four bytes to a pixel.
pub data Raster { corner: Point, scale: F64, width: Int, height: Int, bytes: List<u8> }

pub fn Raster.new(low: Point, high: Point, scale: F64) -> Raster {
  width = ((high.x - low.x) * scale).ceil().to_int_clamped(1, 4096)
  height = ((high.y - low.y) * scale).ceil().to_int_clamped(1, 4096)
  Raster { corner: low, scale, width, height, bytes: List.filled(width * height * 4, u8(0)) }
}

pub fn disc(scale: F64) -> Raster {
  Raster(Point { x: -rim_radius, y: -rim_radius }, Point { x: rim_radius, y: rim_radius }, scale)
}

pub data Pixel { color: Color, opacity: F64 = 1.0 }

// Asks for each pixel that's on the grid, by its ring, its tick, and its angle's cosine and sine.
pub fn Raster.paint(edit self, pixel_at: fn(Ring, Tick, F64, F64) -> Pixel?) {
  for row in 0..@height {
    y = @corner.y + (F64(row) + 0.5) / @scale
    for column in 0..@width {
      x = @corner.x + (F64(column) + 0.5) / @scale
      radius = (x * x + y * y).sqrt()
      ring = ring_at(radius) else continue
      pixel = pixel_at(ring, tick_toward(x, y), x / radius, y / radius) else continue
      at = (row * @width + column) * 4
      @bytes[at] = byte(pixel.color.r)
      @bytes[at + 1] = byte(pixel.color.g)
      @bytes[at + 2] = byte(pixel.color.b)
      @bytes[at + 3] = byte(pixel.opacity * 255.0)
    }
  }
}

fn byte(level: F64) -> u8 { u8(level.to_int_clamped(0, 255)) }

fn metal(spot: Spot, cos: F64, sin: F64) -> Pixel? {
  if spot == nothing { none } else { Pixel { color: lit(spot, cos, sin) } }
}

pub fn of_cap(cap: Cap, scale: F64) -> Raster {
  var raster = disc(scale)
  raster.paint((ring, tick, cos, sin) => metal(cap.spot_at(ring, tick), cos, sin))
  raster
}

// A shard with its center at the pin, lit as it is at its present turn.
pub fn of_shard(placement: Placement, scale: F64) -> Raster {
  (shard, turn) = (placement.shard, placement.pose.turn)
  (low, high) = bounds(placement.outline.corners.map(corner => Pose { turn }.place(corner)))
  var raster = Raster(low, high, scale)
  raster.paint(
    (ring, tick, cos, sin) => metal(shard.value.spot_at(ring, wrapped(tick - turn)), cos, sin)
  )
  raster
}
