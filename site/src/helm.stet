// The move that a player is putting together: which boat, and where to.
import ./pointer
import ./rules/fleet { Boat, Move }
import ./rules/grid { Point, point_at }
import ./session
import ./words/prompts { Prompt }

pub var boat: Boat? = none
var aim: Point? = none

// Why the last press did nothing.
pub var complaint: Prompt? = none

live fleet = session.game.sea.fleet(session.game.to_move())

// The move that's being weighed, which the rules may refuse.
pub live proposal = find_proposal()

fn find_proposal() -> Move? {
  chosen = try @boat
  to = try @aim
  if to == @fleet.boats[chosen] { none } else { Move { boat: chosen, to } }
}

pub live preview = session.game.preview(@proposal)

pub fn select(chosen: Boat) {
  if not session.awaits_player { return }
  let_go()
  @boat = chosen
}

// This ends a drag too, so that lifting the pointer rows nothing.
pub fn let_go() {
  (@boat, @aim, @complaint) = (none, none, none)
  pointer.forget_press()
}

// Picks the boat that's at this point, or else aims the one that's picked there. If there's
// neither, it complains and returns false.
pub fn pick_or_aim(at: Point) -> Bool {
  if @fleet.boats.find(at) is some(index) {
    select(index)
  } else if @boat is none {
    @complaint = :not_a_boat(at)
    return false
  }

  @aim = at
  true
}

// Aims the boat that's picked, or stops aiming it.
pub fn aim_at(point: Point?) {
  if @boat is not none { @aim = point }
}

// A boat that was picked in one position means nothing in the next.
task forget_choice {
  restart on session.voyage.without_record()

  let_go()
}

// Rows to where the player is aiming, or says why not.
pub fn confirm() {
  move = @proposal else return
  if session.game.refusal(move) is not none {
    @complaint = :about(move)
    return
  }

  let_go()
  session.play(move)
}

// Moves the aim by a step, and picks the first boat if none has been picked.
pub fn nudge(east: Int, south: Int) {
  if @boat is none { select(0) }
  from = @aim else @fleet.boats[@boat else return]
  (@aim, @complaint) = (point_at(from.x + east, from.y + south) else from, none)
}
