// The picture of the copies, which is sharp where they agree and smeared where they clash. With the
// copies off, it has just the smears where the shards themselves clash.
import ../rules/band { Band }
import ../rules/bench { Bench }
import ../rules/grid { Count }
import ../rules/reading { Reading, bands_alone, bands_of }
import ../rules/shard { Shard }
import ../rules/spot { Spot, clockwise_of, finish_of, nothing, outward_of, shadow_of }
import ./light { Color, lit, rgb }
import ./raster { Pixel, Raster }

const mist = rgb(120.0, 190.0, 215.0)
const ember = rgb(255.0, 110.0, 60.0)

// The worst clash is smeared over this many ticks.
const longest_smear = 130.0

// A smear fades out over this many ticks beyond a clash.
const fade = 24

pub data Ghosts { picture: Raster, reading: Reading }

pub fn of_bench(bench: Bench, scale: F64) -> Ghosts {
  claim before bands_of(shards, count) {
    bench.has_copies and shards == bench.as_placed() and count == bench.count
  }

  claim before bands_alone(shards) { not bench.has_copies and shards == bench.as_placed() }

  shards = bench.as_placed()
  if bench.has_copies { Ghosts(shards, bench.count, scale) } else { smears_of(shards, scale) }
}

fn Ghosts.new(shards: [Shard], count: Count, scale: F64) -> Ghosts {
  bands = bands_of(shards, count)
  smears = bands.map(smear_along)
  strokes = strokes_at(scale)
  var picture = raster.disc(scale)
  picture.paint((ring, tick, cos, sin) => {
    band = bands[ring]
    cell = tick % band.first.size
    smear = smears[ring][cell]
    if smear == 0.0 { return sharp(band, cell, cos, sin) }
    smeared(band, cell, smear, strokes, stagger_of(ring), cos, sin)
  })

  Ghosts { picture, reading: Reading(bands) }
}

// This is laid over the shards. It's solid, so it looks the same whichever of them is on top.
fn smears_of(shards: [Shard], scale: F64) -> Ghosts {
  bands = bands_alone(shards)
  smears = bands.map(band => if has_clash(band) { smear_along(band) } else { List<F64>() })
  strokes = strokes_at(scale)
  var picture = raster.disc(scale)
  picture.paint((ring, tick, cos, sin) => {
    band = bands[ring]
    if smears[ring].is_empty() or band.cover(tick) is :gap | :single { return none }
    smear = smears[ring][tick]
    if smear == 0.0 { return none }

    // Where the strokes miss the metal, the two spots that lie here show through, mixed.
    mixed = lit(band.first[tick], cos, sin).toward(lit(band.second[tick], cos, sin), 0.5)
    brushed = try smeared(band, tick, smear, strokes, stagger_of(ring), cos, sin)
    Pixel { color: mixed.toward(ember, 0.34).toward(brushed.color, brushed.opacity) }
  })

  Ghosts { picture, reading: Reading(bands) }
}

fn has_clash(band: Band) -> Bool {
  for cell in 0..band.first.size {
    if band.cover(cell) == :clash { return true }
  }

  false
}

// A rough picture has to keep up with a drag, so its smears get fewer strokes.
fn strokes_at(scale: F64) -> Int {
  if scale < 1.0 { 2 } else { 4 }
}

// Each ring's strokes are staggered, which leaves streaks as a brush would.
fn stagger_of(ring: Int) -> F64 { F64(ring * 37 % 60) / 60.0 }

// A lone copy is pale, and copies that agree are a little more solid.
fn sharp(band: Band, cell: Int, cos: F64, sin: F64) -> Pixel? {
  if band.cover(cell) == :gap { return none }
  color = lit(band.first[cell], cos, sin)
  if band.cover(cell) == :single {
    Pixel { color: color.toward(mist, 0.1), opacity: 0.7 }
  } else {
    Pixel { color: color.toward(mist, 0.06), opacity: 0.76 }
  }
}

fn smeared(
  band: Band,
  cell: Int,
  smear: F64,
  strokes: Int,
  stagger: F64,
  cos: F64,
  sin: F64,
) -> Pixel? {
  width = band.first.size
  var color = Color {}, hits = 0.0
  for stroke in 0..strokes {
    drift = ((F64(stroke) + stagger) / F64(strokes) - 0.5) * longest_smear * smear
    source = (cell + width + drift.to_int_clamped(-width, width)) % width
    if band.first[source] == nothing { continue }
    takes_second = stroke % 2 == 1 and band.second[source] != nothing
    spot = if takes_second { band.second[source] } else { band.first[source] }
    hits += 1.0
    color = color.toward(lit(spot, cos, sin), 1.0 / hits)
  }

  Pixel { color: color.toward(ember, 0.34 * smear), opacity: 0.7 * hits / F64(strokes) }
}

// How badly each cell is smeared, from 0 to 1.
fn smear_along(band: Band) -> List<F64> {
  width = band.first.size
  var smears = List.filled_by(width, cell => {
    if band.cover(cell) == :clash { difference(band.first[cell], band.second[cell]) } else { 0.0 }
  })

  for step in 0..width + fade {
    (from, to) = (step % width, (step + 1) % width)
    smears[to] = max(smears[to], smears[from] - 1.0 / F64(fade))
    smears[width - 1 - to] = max(smears[width - 1 - to], smears[width - 1 - from] - 1.0 / F64(fade))
  }

  smears
}

// Even the slightest clash fails a restoration, so even the slightest has to show.
fn difference(a: Spot, b: Spot) -> F64 {
  if finish_of(a) != finish_of(b) { return 1.0 }
  tilt = (outward_of(a) - outward_of(b)).abs() + (clockwise_of(a) - clockwise_of(b)).abs()
  min(1.0, 0.25 + 1.5 * tilt + (shadow_of(a) - shadow_of(b)).abs())
}
