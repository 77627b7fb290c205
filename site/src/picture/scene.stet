// Draws one frame of the bench.
import browser
import math { tau }
import ../rules/bench { Bench, Index }
import ../rules/grid { rim_radius }
import ../rules/hint { Hint }
import ../rules/point { Point }
import ../rules/room { Room }
import ./canvas { Pen }
import ./chalk
import ./layer { Layer }
import ./polish { CapLayer }
import ./props { Sprite }

// The pin starts to glow when the center of the shard in hand is this near.
const glow_reach = 110.0

// `whirl`, `fill` and `spin` are how far each animation has got, from 0 to 1.
pub data Scene {
  bench: Bench,
  room: Room,
  sprites: List<Sprite?>,
  ghosts: Layer?,
  smears: Layer?,
  cap: CapLayer?,
  hint: Hint?,
  whirl: F64,
  fill: F64,
  spin: F64,
  is_holding: Bool,
}

pub fn Scene.draw(self, canvas: HTMLCanvasElement) {
  pen = cleared(canvas, @room) else return
  props.turntable(pen)
  if @bench.has_copies { props.slices(pen, @bench.count) }
  if @fill < 1.0 {
    if @bench.has_copies { @draw_ghosts(pen) }
    @draw_shards(pen)
    if not @bench.has_copies and @smears is some(layer) { layer.draw(pen) }
  }

  if @cap is some(cap) { @draw_cap(pen, cap) }
  pose = @bench.placements[@bench.in_hand].pose
  if @is_holding or not pose.is_pinned() {
    props.glow(pen, part(pose.center.length(), glow_reach, 0.0))
  }

  props.pin(pen)
  if @hint is some(shown) { chalk.draw(pen, @bench, shown) }
}

// Returns a pen that draws in the bench's units, at the screen's full sharpness.
fn cleared(canvas: HTMLCanvasElement, room: Room) -> Pen? {
  zoom = room.zoom * window.device_pixel_ratio
  size = (room.high - room.low) * zoom
  (width, height) = (size.x.round().to_int_clamped(), size.y.round().to_int_clamped())
  if canvas.width != width { canvas.width = width }
  if canvas.height != height { canvas.height = height }

  pen = try canvas.get_context("2d")
  pen.reset_transform()
  pen.clear_rect(0, 0, width, height)
  pen.scale(zoom, zoom)
  pen.translate(-room.low.x, -room.low.y)
  pen.line_join = :round
  pen.image_smoothing_quality = :medium
  pen
}

// The copies whirl out from under the shards, and melt together as they come to rest.
fn Scene.draw_ghosts(self, pen: Pen) {
  pen.save()
  props.trace_circle(pen, Point {}, rim_radius)
  pen.clip()
  melted = part(@whirl, 0.7, 1.0)
  pen.global_alpha = melted
  if @ghosts is some(layer) { layer.draw(pen) }

  if melted < 1.0 {
    pen.global_alpha = 0.5 * (1.0 - melted)
    for _ in 1..@bench.count {
      pen.rotate(eased(@whirl) * tau / F64(@bench.count))
      for index, placement in @bench.placements {
        if @sprites[index] is some(sprite) { props.face(pen, placement.pose, sprite) }
      }
    }
  }

  pen.restore()
}

fn Scene.draw_shards(self, pen: Pen) {
  pile = @bench.pile()
  soldered = pile.filter(index => @bench.is_soldered(index))
  for index in pile {
    if soldered.has(index) {
      if soldered.first() == index { @draw_soldered(pen, soldered) }
      continue
    }

    sprite = @sprites[index] else continue
    placement = @bench.placements[index]
    is_in_hand = index == @bench.in_hand
    lift = if placement.pose.is_pinned() {
      3.0
    } else if is_in_hand and @is_holding {
      16.0
    } else {
      8.0
    }

    props.shard(pen, placement, sprite, lift, edge_color(placement.pose.is_pinned(), is_in_hand))
  }
}

// Soldered shards have one shadow and one edge round them all, and a seam where they cross.
fn Scene.draw_soldered(self, pen: Pen, piece: [Index]) {
  sprites = piece.filter_map(index => @sprites[index])
  if sprites.size < piece.size { return }
  placements = piece.map(index => @bench.placements[index])
  props.backing(pen, placements, edge_color(true, piece.has(@bench.in_hand)))
  for at, placement in placements {
    props.face(pen, placement.pose, sprites[at])
    props.seam(pen, placement, placements[..at])
  }
}

// The cap fills in from the pin outward, behind a ring of sparks, and then takes a spin.
fn Scene.draw_cap(self, pen: Pen, cap: CapLayer) {
  pen.save()
  props.trace_circle(pen, Point {}, @fill * rim_radius)
  pen.clip()

  // It turns a whole number of times, so it stops as the shards lay.
  pen.rotate(2.0 * tau * eased(@spin * @spin))
  cap.draw(pen)
  pen.stroke_style = "#e0a21f"
  pen.line_width = 2.5 - @spin
  for placement in @bench.placements {
    props.trace_outline(pen, placement.outline.value, placement.pose)
    pen.stroke()
  }

  pen.restore()
  if 0.0 < @fill < 1.0 { props.weld(pen, @fill * rim_radius) }
}

table edge_color(is_pinned: Bool, is_in_hand: Bool) -> Str {
  true  | true  => "#ffe08a"
  true  | false => "#c9952e"
  false | true  => "#ffffff"
  false | false => "#a9a59f"
}

// How far a number has got from `from` toward `to`, from 0 to 1.
fn part(progress: F64, from: F64, to: F64) -> F64 {
  ((progress - from) / (to - from)).clamp(0.0, 1.0)
}

fn eased(progress: F64) -> F64 { 1.0 - (1.0 - progress).powi(3) }
