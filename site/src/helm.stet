// The move that a player is putting together: which boat, and where to.
import ./admiral
import ./rules/fleet { Boat, Move }
import ./rules/grid { Point, point_at }
import ./session
import ./words/prompts { Prompt }

// A mouse or a finger, with its place in the window and the point of the chart that's under it.
pub data Pointer { id: Int, x: F64, y: F64, point: Point? }

// A press that stays within this many pixels is a tap or a click, and not a drag.
const tap_radius = 8.0

pub var boat: Boat? = none
var aim: Point? = none

// The pointer that's down on the chart, as it landed. Any other is ignored until it's lifted.
var pressed: Pointer? = none

// Why the last press did nothing.
pub var complaint: Prompt? = none

live fleet = session.game.sea.fleet(session.game.to_move())

// The move that's being weighed, which the rules may refuse.
pub live proposal = find_proposal()

fn find_proposal() -> Move? {
  chosen = try @boat
  to = try @aim
  if to == @fleet.boats[chosen] { none } else { Move { boat: chosen, to } }
}

// The sea as it would be after that move, or as it is if there's no legal move in hand.
pub live preview = if @proposal is some(move) and session.game.refusal(move) is none {
  session.game.sea.after(session.game.to_move(), move)
} else {
  session.game.sea
}

pub fn select(chosen: Boat) {
  if not session.awaits_player { return }
  let_go()
  @boat = chosen
}

pub fn let_go() {
  (@boat, @aim, @pressed, @complaint) = (none, none, none, none)
}

// Aims the boat that's picked, or stops aiming it.
pub fn aim_at(point: Point?) {
  if @boat is not none { @aim = point }
}

// A boat that was picked in one position means nothing in the next.
task forget_choice {
  restart on session.voyage.without_record()

  let_go()
}

// Rows to where the player is aiming, or says why not.
pub fn confirm() {
  move = @proposal else return
  if session.game.refusal(move) is not none {
    @complaint = :about(move)
    return
  }

  let_go()
  session.play(move)
}

// Moves the aim by a step, and picks the first boat if none has been picked.
pub fn nudge(east: Int, south: Int) {
  if @boat is none { select(0) }
  from = @aim else @fleet.boats[@boat else return]
  (@aim, @complaint) = (point_at(from.x + east, from.y + south) else from, none)
}

pub fn press(pointer: Pointer) {
  if not session.awaits_player or @pressed is not none { return }
  at = pointer.point else return let_go()
  if @fleet.boats.find(at) is some(index) {
    select(index)
  } else if @boat is none {
    @complaint = :not_a_boat(at)
    return
  }

  (@pressed, @aim) = (pointer, at)
}

// A finger may roll onto the next point as it taps, and still means the one that it pressed.
fn point_meant(pointer: Pointer) -> Point? {
  down = @pressed else return pointer.point
  is_tap = (pointer.x - down.x).hypot(pointer.y - down.y) <= tap_radius
  if is_tap { down.point } else { pointer.point }
}

fn is_ignored(id: Int) -> Bool { @pressed is some(down) and down.id != id }

// The pointer has moved, from the same point or another.
pub fn hover(pointer: Pointer, from: Point?) {
  if @pressed is none and admiral.holds_aim(from, pointer.point) { return }
  if @boat is not none and not is_ignored(pointer.id) { @aim = point_meant(pointer) }
}

// A drag ends here, and so does a click on a destination.
pub fn release(pointer: Pointer) {
  if @pressed?.id != pointer.id { return }
  (@pressed, @aim) = (none, point_meant(pointer))
  confirm()
}

// The pointer has left, or the browser has taken it over. The boat stays picked.
pub fn abandon(id: Int) {
  if is_ignored(id) { return }
  (@pressed, @aim) = (none, none)
  admiral.retake_aim()
}
