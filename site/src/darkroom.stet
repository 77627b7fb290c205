// Keeps the pictures up with the bench. They're made on other cores, so a drag never waits for one.
import worker
import ./picture/layer { Layer }
import ./picture/props { Sprite }
import ./picture/raster
import ./rules/bench { Index }
import ./workshop

// Pixels to a unit of the bench.
const fine_scale = 2.0

pub var sprites: List<Sprite?> = [none, none, none]

live unlit: Index? = workshop.bench.pile().first_where(index => {
  @sprites[index]?.turn != workshop.bench.pieces[index].pose.turn
})

task light_shards {
  restart on workshop.bench.find

  @sprites = [none, none, none]
  loop {
    await until @unlit is not none
    index = @unlit else continue
    piece = workshop.bench.pieces[index]
    picture = await worker.run(() => {
      raster.of_shard(piece.shard.value, piece.outline.value, piece.pose.turn, fine_scale)
    }) else return

    @sprites[index] = Sprite { layer: Layer(picture), turn: piece.pose.turn }
  }
}
