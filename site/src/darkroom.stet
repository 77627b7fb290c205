// Keeps the pictures up with the bench.
import ./picture/background
import ./picture/ghosts
import ./picture/layer { Layer }
import ./picture/polish { CapLayer, CapRaster }
import ./picture/props { Sprite }
import ./picture/raster
import ./rules/bench { Bench, Index }
import ./rules/reading { Reading }
import ./workshop

// Pixels to a unit of the bench.
const rough_scale = 0.7
const fine_scale = 2.0

pub var sprites: List<Sprite?> = [none, none, none]
pub var ghost_layer: Layer? = none
pub var smear_layer: Layer? = none
pub var cap_layer: CapLayer? = none

// This is none until the bench that was opened has been measured. It then lags a little behind it.
pub var reading: Reading? = none

// A cap that passed earlier never stays on another bench.
tested claim if @cap_layer is some(shown) { workshop.restoration?.arrangement == shown.arrangement }

// What the ghosts and the reading were made from.
var measured: Bench? = none

pub live is_current = @measured == workshop.bench

live unlit: Index? = workshop.bench.pile().first_where(index => {
  @sprites[index]?.turn != workshop.bench.placements[index].pose.turn
})

task light_shards {
  restart on workshop.opening.find

  @sprites = [none, none, none]
  loop {
    await until @unlit is not none
    index = @unlit else continue
    placement = workshop.bench.placements[index]
    picture = await background.run(() => raster.of_shard(placement, fine_scale))
    @sprites[index] = Sprite { layer: Layer(picture), turn: placement.pose.turn }
  }
}

// Quick, rough ghosts follow each move.
task rough_out_ghosts {
  restart on workshop.opening

  (@ghost_layer, @smear_layer) = (none, none)
  (@measured, @reading) = (none, none)
  loop {
    await until not @is_current
    bench = workshop.bench
    await develop(bench, rough_scale)
    @measured = bench
  }
}

// Fine ones replace them once the bench is still.
task refine_ghosts {
  run while @is_current

  await sleep(120ms)
  await develop(workshop.bench, fine_scale)
}

fn develop(take bench: Bench, scale: F64) {
  made = await background.run(() => ghosts.of_bench(bench, scale))
  layer = some(Layer(made.picture))
  (@ghost_layer, @smear_layer) = if bench.has_copies { (layer, none) } else { (none, layer) }
  @reading = made.reading
}

task polish_cap {
  restart on workshop.restoration

  @cap_layer = none
  passed = workshop.restoration else return
  picture = await background.run(() => CapRaster(passed, fine_scale))
  @cap_layer = CapLayer(picture)
}
