// The fishing grounds. Each shows the fish that it would give, in the color of whoever would get
// them.
import browser
import math { tau }
import ../rules/sea { Ground, Sea, Status }
import ./ink { Pen, color, fill, stroke, trace_circle, trace_line, write }
import ./layout { Spot, spot_of }

fn color_of(status: Status) -> Text {
  match status {
    :open => "#2b6f70"
    :held(side) => color(side)
    :disputed => "#857a66"
  }
}

// Paints every ground, with the vessels in between the fish and the tags.
pub fn paint_around(pen: Pen, sea: Sea, seconds: F64, paint_vessels: fn()) {
  paint_grounds(pen, sea, seconds)
  paint_vessels()
  paint_tags(pen, sea)
}

fn paint_grounds(pen: Pen, sea: Sea, seconds: F64) {
  for ground in sea.grounds {
    if sea.is_occupied(ground.at) { continue }
    paint_ground(pen, ground, sea.status(ground.at), seconds)
  }
}

// A vessel hides the ground that it's on, so its fish go in a row on a tag below the hull. They're
// drawn one by one, since a numeral there would pass for the boat's number.
fn paint_tags(pen: Pen, sea: Sea) {
  for ground in sea.grounds {
    if not sea.is_occupied(ground.at) { continue }
    paint_tag(pen, ground, sea.status(ground.at))
  }
}

fn paint_tag(pen: Pen, ground: Ground, status: Status) {
  boat = spot_of(ground.at)
  center = Spot { ..boat, y: boat.y + 25.0 }
  size = if ground.shoal == 1 { 1.1 } else { 0.8 }
  spacing = 30.0 * size
  width = spacing * F64(ground.shoal) + 10.0
  pen.begin_path()
  pen.round_rect(center.x - width / 2.0, center.y - 11.0, width, 22, 11)
  fill(pen, "#fffaf0")
  stroke(pen, color_of(status), 1.8)
  for i in 0..ground.shoal {
    column = F64(i) - F64(ground.shoal - 1) / 2.0
    at = Spot { ..center, x: center.x + spacing * column }
    paint_fish(pen, at, size, 1.0, color_of(status))
    if status == :disputed { strike_out(pen, at, 14.0) }
  }
}

fn paint_ground(pen: Pen, ground: Ground, status: Status, seconds: F64) {
  center = spot_of(ground.at)
  trace_circle(pen, center, 21.0)
  fill(pen, if status == :open { "rgb(255 255 255 / 0.4)" } else { "rgb(255 250 240 / 0.9)" })
  stroke(pen, color_of(status), if status == :open { 0.8 } else { 1.8 })

  drift = 1.3 * seconds + F64(ground.at.x * 5 + ground.at.y * 3)
  size = if ground.shoal == 1 { 1.15 } else if ground.shoal == 2 { 0.95 } else { 0.8 }
  for i in 0..ground.shoal {
    row = F64(i) - F64(ground.shoal - 1) / 2.0
    at = Spot { x: center.x + 2.0 * (drift + 2.0 * F64(i)).sin(), y: center.y + 13.5 * size * row }
    facing = if (ground.at.x + i) % 2 == 0 { 1.0 } else { -1.0 }
    paint_fish(pen, at, size, facing, color_of(status))
  }

  if status == :disputed { strike_out(pen, center, 21.0) }
}

fn strike_out(pen: Pen, center: Spot, radius: F64) {
  trace_line(pen, [center.away(tau * 3.0 / 8.0, radius), center.away(tau * 7.0 / 8.0, radius)])
  stroke(pen, ink.black, radius / 8.0)
}

fn paint_fish(pen: Pen, at: Spot, size: F64, facing: F64, paint: Str) {
  pen.save()
  pen.translate(at.x, at.y)
  pen.scale(size * facing, size)
  pen.begin_path()
  pen.move_to(13, 0)
  pen.quadratic_curve_to(4, -11, -7, -1)
  pen.line_to(-13, -5.5)
  pen.quadratic_curve_to(-10.5, 0, -13, 5.5)
  pen.line_to(-7, 1)
  pen.quadratic_curve_to(4, 11, 13, 0)
  fill(pen, paint)
  trace_circle(pen, Spot { x: 7.5, y: -1.0 }, 1.2)
  fill(pen, "#fff")
  pen.restore()
}
