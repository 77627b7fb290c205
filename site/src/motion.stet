// The clocks of the bench's animations. Each runs from 0 to 1, and none of them affects a verdict.
import page { Rect }
import ./darkroom
import ./rules/grid { rim_radius }
import ./rules/point { Point }
import ./workshop

// A cap's way from the turntable to its nail, in the window's pixels.
pub data Flight { from: Rect, to: Rect }

pub var whirl = 1.0
pub var fill = 0.0
pub var spin = 0.0
pub var flight: Flight? = none
var has_landed = false

// This model's new cap is saved, but the fence doesn't show it until it has flown there.
pub live arriving = if workshop.phase == :just_restored and not @has_landed {
  some(workshop.bench.find.model)
} else {
  none
}

live has_cap = darkroom.cap_layer is not none
live has_sprites = darkroom.sprites.all(sprite => sprite is not none)

task whirl_ghosts {
  restart on workshop.opening.find, workshop.bench.count, workshop.bench.has_copies

  @whirl = 0.0
  await until @has_sprites
  await play(800ms, progress => @whirl = progress)
}

task celebrate {
  restart on workshop.opening.find, @has_cap

  (@fill, @spin, @has_landed) = (0.0, 0.0, false)
  @flight = none
  if not @has_cap { return }
  await play(900ms, progress => @fill = progress)
  await play(1600ms, progress => @spin = progress)
  if workshop.phase == :just_restored {
    @flight = await plan_flight()
    await play(700ms, _ => {})
  }

  @flight = none
  @has_landed = true
}

fn plan_flight() -> Flight? {
  nail = "nail-{workshop.bench.find.model.name}"
  Window.scroll_into_view(nail)

  // Nothing scrolls until the page is next drawn.
  await next_draw()
  stage = try page.rect("#stage")
  room = workshop.room
  corner = room.pixel_over(Point { x: -rim_radius, y: -rim_radius })
  size = 2.0 * rim_radius * room.zoom
  Flight {
    from: Rect { x: stage.x + corner.x, y: stage.y + corner.y, width: size, height: size },
    to: try page.rect("#{nail} > div"),
  }
}

fn play(duration: Duration, show: fn(F64)) {
  if not Window.matches_media("(prefers-reduced-motion: reduce)") {
    start = await Window.next_frame()
    loop {
      progress = (await Window.next_frame() - start) / F64(duration.ms())
      if progress >= 1.0 { break }
      show(progress)
    }
  }

  show(1.0)
}
