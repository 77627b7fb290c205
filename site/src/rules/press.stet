// Presses a design into metal.
import ./cap { Cap }
import ./design { Design, Stamp, Zone, between }
import ./grid { Count, hole_radius, radians, radius_of, repeat_width, ring_count }
import ./spot { Finish, Spot, nothing, pack }

// How far a shadow reaches from the foot of a stamp.
const shadow_reach = 7.0

// One repeat of one ring, while it's being pressed. `heights` are measured from the dish.
data Blank { slopes: List<F64>, heights: List<F64>, finishes: List<Finish>, shadows: List<F64> }

fn has_width(blank: Blank, width: Int) -> Bool {
  blank.slopes.size == width
    and blank.heights.size == width
    and blank.finishes.size == width
    and blank.shadows.size == width
}

pub fn press(design: Design, count: Count) -> Cap {
  claim result.count == count

  blanks = List.filled_by(ring_count, ring => pressed_ring(design, count, radius_of(ring)))
  Cap {
    count,
    rings: List.filled_by(ring_count, ring => spots_of(blanks, ring, repeat_width(count))),
  }
}

fn pressed_ring(design: Design, count: Count, radius: F64) -> Blank {
  claim has_width(result, repeat_width(count))

  var blank = turned_ring(design.zones, radius, repeat_width(count))
  for stamp in design.stamps {
    if stamp.span.0 - shadow_reach < radius < stamp.span.1 + shadow_reach {
      blank.strike(stamp, count, radius)
    }
  }

  blank
}

fn turned_ring(zones: [Zone], radius: F64, width: Int) -> Blank {
  index = zones.find_where(it => radius < it.to) else panic("a design's zones reach the rim")
  zone = zones[index]
  from = if index == 0 { hole_radius } else { zones[index - 1].to }

  // The lathe's grooves and scribed lines curve round the center, and so give it away.
  groove = (radius * 1.3).sin() * (if zone.finish == :satin { 0.07 } else { 0.005 })
  crease = max(0.0, 0.8 - 0.4 * min(radius - from, zone.to - radius))
  scribed = if radius.floor_mod(19.0) < 1.0 and zone.finish != :chrome { -0.3 } else { 0.0 }
  Blank {
    slopes: List.filled(
      width,
      between(zone.slope, (radius - from) / (zone.to - from)) + groove + scribed,
    ),
    heights: List.filled(width, 0.0),
    finishes: List.filled(width, zone.finish),
    shadows: List.filled(width, crease),
  }
}

fn Blank.strike(edit self, stamp: Stamp, count: Count, radius: F64) {
  width = @heights.size
  for cell in 0..width {
    depth = stamp.depth_at(count, radius, F64(cell) / F64(width))
    if depth < -shadow_reach { continue }
    if depth < 0.0 {
      nearness = 1.0 + depth / (if stamp.height > 0.0 { shadow_reach } else { 1.5 })
      @shadows[cell] = max(@shadows[cell], 0.6 * nearness * nearness.abs())
      continue
    }

    // A stamp flattens the dish under it, and any lower stamp that it crosses.
    @slopes[cell] = 0.2
    foot = if 0.0 < @heights[cell] < stamp.height { 0.0 } else { @heights[cell] }
    rise = min(depth / stamp.bevel, 1.0)
    @heights[cell] = between((foot, stamp.height), rise * (2.0 - rise))
    @shadows[cell] = max(0.0, 0.6 - 0.4 * depth)
    match stamp.face {
      :bare => {}
      :coated(finish) => @finishes[cell] = finish
      :vent => @shadows[cell] = max(@shadows[cell], 0.92 * rise * rise * rise)
    }
  }
}

// Works out which way each cell of a ring faces, from the heights around it.
fn spots_of(blanks: [Blank], ring: Int, width: Size) -> List<Spot> {
  require blanks.all(blank => has_width(blank, width))
  claim result.size == width and not result.has(nothing)

  blank = blanks[ring]
  inside = blanks[max(ring - 1, 0)].heights
  outside = blanks[min(ring + 1, ring_count - 1)].heights
  cell_length = radians(1) * radius_of(ring)
  List.filled_by(width, cell => {
    outward = blank.slopes[cell] + (inside[cell] - outside[cell]) / 2.0
    drop = blank.heights[(cell + width - 1) % width] - blank.heights[(cell + 1) % width]
    clockwise = drop / (2.0 * cell_length)
    length = (1.0 + outward * outward + clockwise * clockwise).sqrt()
    pack(blank.finishes[cell], outward / length, clockwise / length, blank.shadows[cell])
  })
}
