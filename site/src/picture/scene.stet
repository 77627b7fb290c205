// Draws one frame of the bench.
import browser
import ../rules/bench { Bench }
import ../rules/room { Room }
import ./layer { Layer }
import ./props { Sprite }

type Pen = CanvasRenderingContext2D

pub data Scene {
  bench: Bench,
  room: Room,
  sprites: List<Sprite?>,
  ghosts: Layer?,
  is_holding: Bool,
}

pub fn Scene.draw(self, canvas: HTMLCanvasElement) {
  pen = cleared(canvas, @room) else return
  props.turntable(pen, @bench.count)
  if @ghosts is some(layer) { layer.draw(pen) }
  @draw_shards(pen)
  props.pin(pen)
}

// Returns a pen that draws in the bench's units, at the screen's full sharpness.
fn cleared(canvas: HTMLCanvasElement, room: Room) -> Pen? {
  zoom = room.zoom * window.device_pixel_ratio
  size = (room.high - room.low) * zoom
  (width, height) = (size.x.round().to_int_clamped(), size.y.round().to_int_clamped())
  if canvas.width != width { canvas.width = width }
  if canvas.height != height { canvas.height = height }

  pen = try canvas.get_context("2d")
  pen.reset_transform()
  pen.clear_rect(0, 0, width, height)
  pen.scale(zoom, zoom)
  pen.translate(-room.low.x, -room.low.y)
  pen.line_join = :round
  pen.image_smoothing_quality = :medium
  pen
}

fn Scene.draw_shards(self, pen: Pen) {
  for index in @bench.pile() {
    sprite = @sprites[index] else continue
    piece = @bench.pieces[index]
    is_in_hand = index == @bench.in_hand
    lift = if piece.pose.is_pinned() {
      3.0
    } else if is_in_hand and @is_holding {
      16.0
    } else {
      8.0
    }

    props.shard(pen, piece, sprite, lift, edge_color(piece.pose.is_pinned(), is_in_hand))
  }
}

table edge_color(is_pinned: Bool, is_in_hand: Bool) -> Str {
  true  | true  => "#ffe08a"
  true  | false => "#c9952e"
  false | true  => "#ffffff"
  false | false => "#a9a59f"
}
