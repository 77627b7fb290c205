// Draws a hint.
import browser
import ../rules/bench { Bench, Placement }
import ../rules/grid { rim_radius }
import ../rules/hint { Hint, matching_turn }
import ../rules/pose { Pose }
import ./canvas { Pen }
import ./props

pub fn draw(pen: Pen, bench: Bench, shown: Hint) {
  pen.save()
  pen.line_cap = :round
  pen.set_line_dash([7, 9])
  match shown {
    :center(index) => mark_center(pen, bench.placements[index])
    :swing(index) => {
      props.trace_outline(pen, bench.placements[index].outline.value, Pose {
        turn: matching_turn(bench, index),
      })

      stroke(pen, 3.0)
    }
    :unsolder | :copies | :more | :fewer => {}
  }

  pen.restore()
}

// The center may be off the bench, so the lost rim and a line to the center are drawn too.
fn mark_center(pen: Pen, placement: Placement) {
  (center, middle) = (placement.pose.center, placement.pose.place(placement.outline.middle))
  props.trace_circle(pen, center, rim_radius)
  pen.move_to(middle.x, middle.y)
  pen.line_to(center.x, center.y)
  pen.global_alpha = 0.55
  stroke(pen, 1.5)

  pen.global_alpha = 1
  pen.set_line_dash(List<F64>())
  pen.begin_path()
  for side in [-9.0, 9.0] {
    pen.move_to(center.x - side, center.y - 9.0)
    pen.line_to(center.x + side, center.y + 9.0)
  }

  stroke(pen, 4.0)
}

// The dark edge keeps it visible on chrome.
fn stroke(pen: Pen, width: F64) {
  pen.stroke_style = "#000000a0"
  pen.line_width = width + 3.0
  pen.stroke()
  pen.stroke_style = "#b8f4ff"
  pen.line_width = width
  pen.stroke()
}
