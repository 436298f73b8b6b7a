// The rowboats and the buoys.
import browser
import math
import ../rules/fleet { Boat, Side }
import ./ink { Pen, color, fill, stroke, trace_circle, trace_line, trace_loop, write }
import ./layout { Spot }

fn spot(x: F64, y: F64) -> Spot { Spot { x, y } }

// `spots` has the buoy and then the boats, as `Fleet.vessels` does. A boat at `except` is left out.
pub fn paint_fleet(pen: Pen, side: Side, spots: [Spot], seconds: F64, except: Spot? = none) {
  paint_buoy(pen, side, spots[0], seconds)
  for boat, at in spots[1..] {
    if at != except { paint_boat(pen, side, Boat(boat), at, seconds) }
  }
}

// `seconds` drives the swell, and `stroke_phase` the oars.
pub fn paint_boat(
  pen: Pen,
  side: Side,
  boat: Boat,
  at: Spot,
  seconds: F64,
  stroke_phase: F64 = 0.0,
) {
  swell = (1.7 * seconds + 2.0 * F64(boat) + F64(Int(side))).sin()
  paint_ripple(pen, at, 31.0 + 2.0 * swell)
  pen.save()
  pen.translate(at.x, at.y + swell)
  pen.rotate(0.05 * swell)
  pen.save()
  if side == :east { pen.scale(-1, 1) }
  paint_flag(pen, side, spot(-21.0, -4.0), seconds + F64(boat))
  paint_rower(pen, side, lean: 4.0 * stroke_phase.sin())
  paint_hull(pen, side)
  paint_oar(pen, sweep: 13.0 * stroke_phase.sin())
  pen.restore()
  write(pen, "{boat + 1}", spot(if side == :west { 9.0 } else { -9.0 }, 4.0), "bold 16px", "#fff")
  pen.restore()
}

fn paint_buoy(pen: Pen, side: Side, at: Spot, seconds: F64) {
  swell = (1.3 * seconds + F64(Int(side))).sin()
  paint_ripple(pen, at, 20.0 + 2.0 * swell)
  pen.save()
  pen.translate(at.x, at.y)
  pen.rotate(0.09 * swell)
  trace_loop(pen, [spot(-10.0, 4.0), spot(-4.0, -20.0), spot(4.0, -20.0), spot(10.0, 4.0)])
  fill_outlined(pen, color(side))
  trace_loop(pen, [spot(-8.0, -4.0), spot(-6.0, -12.0), spot(6.0, -12.0), spot(8.0, -4.0)])
  fill_outlined(pen, ink.paper)
  pen.begin_path()
  pen.round_rect(-14, 3, 28, 9, 4)
  fill_outlined(pen, color(side))
  trace_circle(pen, spot(0.0, -25.0), 5.0)
  fill_outlined(pen, "#f0be3c")
  pen.restore()
}

fn fill_outlined(pen: Pen, paint: Str) {
  fill(pen, paint)
  stroke(pen, ink.black, 1.4)
}

fn paint_ripple(pen: Pen, at: Spot, radius: F64) {
  pen.begin_path()
  pen.ellipse(at.x, at.y + 11.0, radius, 7, 0, 0, math.tau)
  fill(pen, "rgb(255 255 255 / 0.55)")
}

fn paint_hull(pen: Pen, side: Side) {
  pen.begin_path()
  pen.move_to(-25, -7)
  pen.quadratic_curve_to(2, -2, 29, -11)
  pen.quadratic_curve_to(24, 13, 8, 13)
  pen.line_to(-14, 13)
  pen.quadratic_curve_to(-24, 10, -25, -7)
  fill_outlined(pen, color(side))
}

// Every rower is a head of state, and wears the hat.
fn paint_rower(pen: Pen, side: Side, lean: F64) {
  trace_line(pen, [spot(0.0, 0.0), spot(lean, -10.0)])
  stroke(pen, ink.black, 9.0)
  trace_circle(pen, spot(lean, -17.0), 5.0)
  fill_outlined(pen, "#f2cfa5")
  pen.begin_path()
  pen.move_to(lean - 11.0, -19)
  pen.quadratic_curve_to(lean, -36, lean + 11.0, -19)
  pen.close_path()
  fill(pen, ink.black)
  trace_circle(pen, spot(lean, -23.5), 2.0)
  fill(pen, if side == :west { "#f0be3c" } else { ink.paper })
}

fn paint_oar(pen: Pen, sweep: F64) {
  blade = spot(-14.0 - sweep, 19.0)
  grip = spot(-2.0, -7.0)
  trace_line(pen, [grip, blade])
  stroke(pen, "#e7bd78", 2.5)
  trace_line(pen, [grip.toward(blade, 0.78), blade])
  stroke(pen, "#8a5a22", 5.0)
}

fn paint_flag(pen: Pen, side: Side, foot: Spot, seconds: F64) {
  top = spot(foot.x - 2.0, foot.y - 27.0)
  trace_line(pen, [foot, top])
  stroke(pen, ink.black, 1.6)
  tip = spot(top.x - 15.0, top.y + 6.0 + 2.0 * (4.0 * seconds).sin())
  trace_loop(pen, [top, tip, top.toward(foot, 0.42)])
  fill(pen, color(side))
}
