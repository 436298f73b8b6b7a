// The Admiralty's marks. The chart's own are all straight or round, so these are jagged and
// pointed, and don't rely on their color.
import browser
import math { tau }
import ../rules/fleet { Fleet, Move }
import ../rules/grid { Point }
import ./ink { Pen, fill, stroke, trace_loop, write }
import ./layout { Spot, spot_of }
import ./waters { border_of }

const violet = "#5a1078"
const green = "#0b5226"

// The Admiral's star stays in the square that picks its point, so all of it can be pressed. Half of
// its white outline lies beyond its tips, and that stops a little short of the square's edge.
const star_outline = 8.0
const star_clearance = 1.5
const star_tip = layout.cell / 2.0 - star_clearance - star_outline / 2.0

// The border that the worst wedge would make, as a zigzag.
pub fn paint_wedge(pen: Pen, raider: Fleet, wedge: Move) {
  corners = border_of(raider.after(wedge))
  var zigzag = List<Spot>()
  for i, from in corners { zigzag += teeth(from, corners[(i + 1) % corners.size]) }
  trace_loop(pen, zigzag)
  stroke(pen, violet, 2.6)
}

// A zigzag that starts at one spot, and stops just short of the other.
fn teeth(from: Spot, to: Spot) -> List<Spot> {
  (across, down) = (to.x - from.x, to.y - from.y)
  sideways = down.atan2(across) + tau / 4.0
  count = (across.hypot(down) / 11.0).to_int_clamped(2, 200)
  List.filled_by(count, i => {
    depth = if i == 0 { 0.0 } else if i % 2 == 0 { 6.5 } else { -6.5 }
    from.toward(to, F64(i) / F64(count)).away(sideways, depth)
  })
}

// A warning sign stands beside the ground, clear of its fish and of any boat that's on it.
pub fn paint_warning(pen: Pen, point: Point) {
  ground = spot_of(point)
  center = Spot { x: ground.x + 25.0, y: ground.y - 25.0 }
  trace_loop(pen, List.filled_by(3, i => center.away(tau * (F64(i) / 3.0 - 0.25), 19.0)))
  stroke(pen, "#fff", 5.0)
  fill(pen, violet)
  write(pen, "!", center, "bold 21px", "#fff")
}

pub fn paint_counsel(pen: Pen, move: Move, is_aimed: Bool) {
  center = spot_of(move.to)
  trace_loop(pen, List.filled_by(10, i => {
    center.away(tau * (F64(i) / 10.0 - 0.25), if i % 2 == 0 { star_tip } else { 12.5 })
  }))

  stroke(pen, "#fff", star_outline)
  stroke(pen, green, 4.0)

  // A hollow star lets a ground show through, but would be lost against the boat.
  if not is_aimed { return }
  fill(pen, green)
  write(pen, "{move.boat + 1}", center, "bold 22px", "#fff")
}
