// The canvas that shows the bench.
import browser
import ./coach
import ./darkroom
import ./motion
import ./picture/canvas { watched_canvas }
import ./picture/scene { Scene }
import ./workshop

live scene = Scene {
  bench: workshop.bench,
  room: workshop.room,
  sprites: darkroom.sprites,
  ghosts: darkroom.ghost_layer,
  smears: darkroom.smear_layer,
  cap: darkroom.cap_layer,
  hint: coach.shown,
  whirl: motion.whirl,
  fill: motion.fill,
  spin: motion.spin,
  is_holding: workshop.is_holding,
}

pub view Stage() {
  live canvas = watched_canvas()
  var is_over_shard = false

  task repaint {
    restart on @scene, @canvas.times_blank

    if @canvas.element is some(element) { @scene.draw(element) }
  }

  fn attach(element: HTMLCanvasElement) {
    ResizeObserver(_ => measure(element)).observe(element)
    measure(element)
    @canvas.attach(element)
  }

  fn move(event: PointerEvent) {
    workshop.drag(event)
    @is_over_shard =
      workshop.bench.shard_at(workshop.room.point_under(event.x, event.y)) is not none
  }

  <canvas
    id="stage"
    role="img"
    aria-label="The turntable, with {workshop.bench.pinned_count()} of 3 shards on the pin"
    class.can-grab={@is_over_shard}
    class.holding={workshop.is_holding}
    on.mount={attach(element)}
    on.pointerdown={workshop.press(event)}
    on.pointermove={move(event)}
    on.pointerup={workshop.release(event)}
    on.pointercancel={workshop.interrupt(event)}
  ></canvas>
}

fn measure(canvas: HTMLCanvasElement) {
  box = canvas.get_bounding_client_rect()
  if box.width > 0.0 and box.height > 0.0 { workshop.resize(box.width, box.height) }
}
