// The empty chart: water, rhumb lines, ornaments, the grid and a graduated frame.
import browser
import math { pi, tau }
import ../rules/grid { Point, all_points, column_name }
import ./ink { Pen, fill, stroke, trace_circle, trace_line, trace_loop, write }
import ./layout { Spot, cell, height, spot_of, width }

const frame = 34.0
const center = Spot { x: width / 2.0, y: height / 2.0 }

pub table Style | shallows: Str | deeps: Str | line: Str {
  living        | "#d9efe2"     | "#9bcfc9"  | "24 84 92"
  antique       | "#f7edd2"     | "#e3cc9a"  | "104 72 30"
}

fn Style.faint(self, opacity: F64) -> Text { "rgb({@line} / {opacity})" }

pub fn paint(pen: Pen, style: Style) {
  water = pen.create_radial_gradient(center.x, center.y, 80, center.x, center.y, 0.64 * width)
  water.add_color_stop(0, style.shallows)
  water.add_color_stop(1, style.deeps)
  pen.fill_style = water
  pen.fill_rect(0, 0, width, height)

  rose = Spot { x: width - 130.0, y: 130.0 }
  paint_rhumb_lines(pen, style, rose)
  paint_compass(pen, style, rose)
  paint_serpent(pen, style, Spot { x: 92.0, y: height - 96.0 })
  for point in all_points() {
    trace_circle(pen, spot_of(point), 2.0)
    fill(pen, style.faint(0.45))
  }

  paint_frame(pen)
  paint_labels(pen)
}

fn paint_rhumb_lines(pen: Pen, style: Style, rose: Spot) {
  for i in 0..32 {
    trace_line(pen, [rose, rose.away(tau * F64(i) / 32.0, width + height)])
    stroke(pen, style.faint(if i % 4 == 0 { 0.12 } else { 0.06 }), 1.0)
  }
}

fn paint_compass(pen: Pen, style: Style, rose: Spot) {
  for radius in [38.0, 43.0] {
    trace_circle(pen, rose, radius)
    stroke(pen, style.faint(0.25), 1.0)
  }

  for i in 0..8 {
    angle = tau * F64(i) / 8.0
    tip = rose.away(angle, if i % 2 == 0 { 72.0 } else { 46.0 })
    trace_loop(pen, [rose, tip, rose.away(angle + pi / 8.0, 20.0)])
    fill(pen, style.faint(0.26))
    trace_loop(pen, [rose, tip, rose.away(angle - pi / 8.0, 20.0)])
    stroke(pen, style.faint(0.26), 1.0)
  }
}

fn paint_serpent(pen: Pen, style: Style, tail: Spot) {
  pen.save()
  pen.translate(tail.x, tail.y)
  pen.begin_path()
  pen.move_to(-12, -14)
  pen.quadratic_curve_to(0, -14, 2, 0)
  for hump in [30.0, 72.0] {
    pen.move_to(hump - 13.0, 0)
    pen.bezier_curve_to(hump - 13.0, -25, hump + 13.0, -25, hump + 13.0, 0)
  }

  pen.move_to(102, 0)
  pen.bezier_curve_to(110, -18, 92, -42, 116, -42)
  pen.line_to(132, -46)
  pen.move_to(116, -42)
  pen.line_to(129, -35)
  stroke(pen, style.faint(0.26), 8.0)
  trace_circle(pen, Spot { x: 114.0, y: -43.0 }, 1.8)
  fill(pen, style.faint(0.8))
  write(pen, "Here be lawyers", Spot { x: 60.0, y: 14.0 }, "italic 15px", style.faint(0.55))
  pen.restore()
}

fn paint_frame(pen: Pen) {
  pen.begin_path()
  pen.rect(0, 0, width, height)
  pen.rect(frame, frame, width - 2.0 * frame, height - 2.0 * frame)
  pen.fill_style = ink.paper
  pen.fill(:evenodd)

  for inset in [frame, frame - 6.0] {
    pen.begin_path()
    pen.rect(inset, inset, width - 2.0 * inset, height - 2.0 * inset)
    stroke(pen, ink.black, 1.2)
  }

  pen.fill_style = ink.black
  for x in 0..grid.columns - 1 by 2 {
    for y in [frame - 6.0, height - frame] {
      pen.fill_rect(spot_of(Point { x, y: 0 }).x, y, cell, 6)
    }
  }

  for y in 0..grid.rows - 1 by 2 {
    for x in [frame - 6.0, width - frame] {
      pen.fill_rect(x, spot_of(Point { x: 0, y }).y, 6, cell)
    }
  }
}

fn paint_labels(pen: Pen) {
  for x in 0..grid.columns {
    for y in [15.0, height - 13.0] {
      write(pen, column_name(x), Spot { ..spot_of(Point { x, y: 0 }), y }, "17px", ink.black)
    }
  }

  for y in 0..grid.rows {
    for x in [14.0, width - 14.0] {
      write(pen, "{y + 1}", Spot { ..spot_of(Point { x: 0, y }), x }, "17px", ink.black)
    }
  }
}
