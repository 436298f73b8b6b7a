// Each nation's waters, the rope around them, and the hatching where they overlap.
import browser
import ../rules/fleet { Fleet, Side }
import ./ink { Pen, color, fill, stroke, trace_line, trace_loop }
import ./layout { Spot, spot_of }

pub fn border_of(fleet: Fleet) -> List<Spot> { fleet.border().map(spot_of) }

pub fn paint(pen: Pen, west: [Spot], east: [Spot]) {
  paint_tint(pen, west, :west)
  paint_tint(pen, east, :east)
  paint_dispute(pen, west, east)
  paint_rope(pen, west, :west)
  paint_rope(pen, east, :east)
}

// The color is deepest along the border, as on a map that was tinted by hand.
fn paint_tint(pen: Pen, border: [Spot], side: Side) {
  pen.save()
  trace_loop(pen, border)
  pen.clip()
  fill(pen, if side == :west { "rgb(255 176 150 / 0.66)" } else { "rgb(165 180 255 / 0.6)" })
  for width in [34.0, 16.0] { stroke(pen, color(side, opacity: 0.1), width) }
  pen.restore()
}

fn paint_dispute(pen: Pen, west: [Spot], east: [Spot]) {
  pen.save()
  for border in [west, east] {
    trace_loop(pen, border)
    pen.clip()
  }

  fill(pen, "#f3dc94")
  for step in 0..110 {
    x = 14.0 * F64(step)
    trace_line(pen, [Spot { x, y: 0.0 }, Spot { x: x - layout.height, y: layout.height }])
    stroke(pen, "rgb(120 80 10 / 0.28)", 2.0)
  }

  pen.restore()
}

pub fn paint_rope(pen: Pen, border: [Spot], side: Side) {
  trace_loop(pen, border)
  stroke(pen, color(side), 4.5)
  stroke(pen, ink.paper, 1.6, dash: 3.0, gap: 7.0)
}
