// Draws the things on the bench, in the bench's own units.
import browser
import math { tau }
import ../rules/bench { Placement }
import ../rules/grid {
  Count, Tick, full_turn, hole_radius, point_at, radians, repeat_width, rim_radius,
}
import ../rules/outline { Outline }
import ../rules/point { Point }
import ../rules/pose { Pose }
import ./canvas { Pen }
import ./layer { Layer }

pub const brass = "#e9b850"

// A shard's picture, and the turn at which it was lit.
pub data Sprite { layer: Layer, turn: Tick }

pub fn turntable(pen: Pen) {
  pen.save()
  cast_shadow(pen, 14.0)
  fill_circle(pen, rim_radius + 24.0, "#34302e")
  pen.restore()
  pen.line_width = 1.5
  pen.stroke_style = "#8a7b6a"
  pen.stroke()
  fill_circle(pen, rim_radius + 3.0, "#0b0d0f")
  fill_circle(pen, rim_radius, "#141d22")

  pen.line_width = 1
  for tick in 0..full_turn by 35 { ray(pen, tick, rim_radius + 8.0, rim_radius + 14.0) }
}

// Marks the turntable out in as many slices as the player has chosen.
pub fn slices(pen: Pen, count: Count) {
  for slice in 0..count {
    tick = slice * repeat_width(count) - full_turn / 4
    pen.stroke_style = "#ffffff1c"
    pen.line_width = 1
    ray(pen, tick, hole_radius, rim_radius)
    pen.stroke_style = brass
    pen.line_width = 5
    ray(pen, tick, rim_radius + 5.0, rim_radius + 22.0)
  }
}

// Lights up the pin, for a `warmth` from 0 to 1.
pub fn glow(pen: Pen, warmth: F64) {
  radius = hole_radius + 20.0 + 50.0 * warmth
  light = pen.create_radial_gradient(0, 0, hole_radius, 0, 0, radius)
  light.add_color_stop(0, "rgb(255 225 130 / {warmth})")
  light.add_color_stop(1, "rgb(255 160 40 / 0)")
  pen.fill_style = light
  trace_circle(pen, Point {}, radius)
  pen.fill()
}

pub fn pin(pen: Pen) {
  pen.save()
  cast_shadow(pen, 3.0)
  fill_circle(pen, hole_radius + 1.0, "#4a3410")
  pen.restore()

  shine = pen.create_radial_gradient(-5, -6, 1, 0, 0, hole_radius)
  shine.add_color_stop(0, "#fffbe6")
  shine.add_color_stop(0.4, brass)
  shine.add_color_stop(1, "#7a5214")
  pen.fill_style = shine
  trace_circle(pen, Point {}, hole_radius - 1.0)
  pen.fill()
}

// A shard that's `lift` above the bench.
pub fn shard(pen: Pen, placement: Placement, sprite: Sprite, lift: F64, edge: Str) {
  trace_outline(pen, placement.outline.value, placement.pose)
  pen.save()
  cast_shadow(pen, lift)
  pen.fill_style = "#55524f"
  pen.fill()
  pen.restore()
  pen.stroke_style = "#15110e"
  pen.line_width = 5
  pen.stroke()

  face(pen, placement.pose, sprite)
  pen.stroke_style = edge
  pen.line_width = 2
  pen.stroke()
}

// What lies under soldered shards. Their faces cover all of it but the edge that's round them all.
pub fn backing(pen: Pen, placements: [Placement], edge: Str) {
  trace_together(pen, placements)
  pen.save()
  cast_shadow(pen, 3.0)
  pen.fill_style = "#55524f"
  pen.fill()
  pen.restore()
  pen.stroke_style = "#15110e"
  pen.line_width = 8
  pen.stroke()
  pen.stroke_style = edge
  pen.line_width = 5
  pen.stroke()
}

// Beads of solder, along the part of a shard's edge that lies on others.
pub fn seam(pen: Pen, placement: Placement, beneath: [Placement]) {
  pen.save()
  trace_together(pen, beneath)
  pen.clip()
  trace_outline(pen, placement.outline.value, placement.pose)
  pen.line_cap = :round
  pen.set_line_dash([0.1, 5.5])
  for (width, color) in [(8.0, "#3d4248"), (6.0, "#aeb6bf"), (2.5, "#ffffff")] {
    pen.line_width = width
    pen.stroke_style = color
    pen.stroke()
  }

  pen.restore()
}

// The light lags a little behind a swinging shard, so its sprite is turned the rest of the way.
pub fn face(pen: Pen, pose: Pose, sprite: Sprite) {
  pen.save()
  pen.translate(pose.center.x, pose.center.y)
  pen.rotate(radians(pose.turn - sprite.turn))
  sprite.layer.draw(pen)
  pen.restore()
}

pub fn weld(pen: Pen, radius: F64) {
  pen.save()
  pen.stroke_style = "#fff3c4"
  pen.line_width = 1.2
  for tick in 0..full_turn by 28 {
    ray(pen, tick, radius, radius + 24.0 * (F64(tick) * 0.9 + radius * 0.1).sin().powi(4))
  }

  pen.shadow_color = "#ffb030"
  pen.shadow_blur = 24
  pen.line_width = 5
  trace_circle(pen, Point {}, radius)
  pen.stroke()
  pen.restore()
}

pub fn trace_outline(pen: Pen, outline: Outline, pose: Pose) {
  pen.begin_path()
  add_outline(pen, outline, pose)
}

fn trace_together(pen: Pen, placements: [Placement]) {
  pen.begin_path()
  for placement in placements { add_outline(pen, placement.outline.value, placement.pose) }
}

fn add_outline(pen: Pen, outline: Outline, pose: Pose) {
  for at, corner in outline.corners {
    point = pose.place(corner)
    if at == 0 { pen.move_to(point.x, point.y) } else { pen.line_to(point.x, point.y) }
  }

  pen.close_path()
}

pub fn trace_circle(pen: Pen, center: Point, radius: F64) {
  pen.begin_path()
  pen.arc(center.x, center.y, radius, 0, tau)
}

fn fill_circle(pen: Pen, radius: F64, color: Str) {
  trace_circle(pen, Point {}, radius)
  pen.fill_style = color
  pen.fill()
}

fn ray(pen: Pen, tick: Int, from: F64, to: F64) {
  (start, end) = (point_at(from, tick), point_at(to, tick))
  pen.begin_path()
  pen.move_to(start.x, start.y)
  pen.line_to(end.x, end.y)
  pen.stroke()
}

// A canvas measures shadows in pixels, whatever its transform.
fn cast_shadow(pen: Pen, lift: F64) {
  pixels = lift * pen.get_transform().a
  pen.shadow_color = "#000000a0"
  pen.shadow_blur = pixels * 1.6
  pen.shadow_offset_x = pixels * 0.4
  pen.shadow_offset_y = pixels * 0.8
}
