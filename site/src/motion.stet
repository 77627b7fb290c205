// The clocks of the bench's animations. Each runs from 0 to 1, and none of them affects a verdict.
import ./darkroom
import ./workshop

pub var whirl = 1.0
pub var fill = 0.0
pub var spin = 0.0

live has_cap = darkroom.cap_layer is not none
live has_sprites = darkroom.sprites.all(sprite => sprite is not none)

task whirl_ghosts {
  restart on workshop.bench.find, workshop.bench.count

  @whirl = 0.0
  await until @has_sprites
  await play(800ms, progress => @whirl = progress)
}

task celebrate {
  restart on workshop.bench.find, @has_cap

  (@fill, @spin) = (0.0, 0.0)
  if not @has_cap { return }
  await play(900ms, progress => @fill = progress)
  await play(1600ms, progress => @spin = progress)
}

fn play(duration: Duration, show: fn(F64)) {
  if not Window.matches_media("(prefers-reduced-motion: reduce)") {
    start = await Window.next_frame()
    loop {
      progress = (await Window.next_frame() - start) / F64(duration.ms())
      if progress >= 1.0 { break }
      show(progress)
    }
  }

  show(1.0)
}
