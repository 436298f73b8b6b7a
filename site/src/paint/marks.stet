// Pencil marks on the chart, which show what can be done and what's being weighed.
import browser
import ../rules/fleet { Fleet, Move, Side }
import ../rules/grid { Point }
import ./ink { Pen, color, fill, stroke, trace_circle, trace_line, trace_loop }
import ./layout { spot_of }
import ./waters { border_of }

// A ring that pulses around a boat that can be picked.
pub fn paint_halo(pen: Pen, side: Side, point: Point, seconds: F64) {
  trace_circle(pen, spot_of(point), 35.0 + 2.5 * (4.0 * seconds).sin())
  fill(pen, "rgb(255 255 255 / 0.45)")
  stroke(pen, color(side, opacity: 0.8), 2.0, dash: 5.0, gap: 7.0)
}

// A ground would hide a dot, so it gets a ring.
pub fn paint_destination(pen: Pen, point: Point, is_ground: Bool) {
  trace_circle(pen, spot_of(point), if is_ground { 24.0 } else { 6.5 })
  if is_ground { return stroke(pen, "#f5bd30", 4.0) }
  fill(pen, "#f5bd30")
  stroke(pen, "#8a5a22", 1.0)
}

pub fn paint_course(pen: Pen, side: Side, from: Point, to: Point) {
  trace_line(pen, [spot_of(from), spot_of(to)])
  stroke(pen, color(side, opacity: 0.7), 3.0, dash: 0.1, gap: 9.0)
  trace_circle(pen, spot_of(from), 8.0)
  stroke(pen, color(side, opacity: 0.7), 2.0)
}

// The border that a move would make, in outline.
pub fn paint_sketch(pen: Pen, fleet: Fleet, move: Move, paint: Str) {
  trace_loop(pen, border_of(fleet.after(move)))
  stroke(pen, paint, 2.5, dash: 9.0, gap: 8.0)
}

// An eighth of a turn, in radians.
const diagonal = 0.785

pub fn paint_cross(pen: Pen, point: Point) {
  center = spot_of(point)
  for angle in [diagonal, -diagonal] {
    trace_line(pen, [center.away(angle, 15.0), center.away(angle, -15.0)])
    stroke(pen, ink.black, 4.0)
  }
}
