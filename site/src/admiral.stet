// The Admiral's counsel, and its hold on the aim. It takes the aim when it's asked for, holds it
// until the pointer moves to another point, takes it back when the pointer leaves, and is withdrawn
// when the game moves on.
import ./helm
import ./rules/fleet { Move }
import ./rules/grid { Point }
import ./rules/rival
import ./saving
import ./session
import ./voyage { Voyage }

// The Admiral's move, once it's been asked for, and the position that it was asked for in.
pub var counsel: Move? = none
var asked_in: Voyage? = none

// Picks the boat that the Admiral would row, and aims it.
pub fn ask() {
  claim never uses session.play
  claim never uses Storage.set except [session.record_consultation]
  claim before rival.counsel(_) { session.record_consultation returned true }

  // Whatever it saves has the sea, the opponent and the moves of the game that the page has open.
  claim before saving.save(next) {
    any session.voyage returned open {
      next.sea == open.sea and next.opponent == open.opponent and next.moves == open.moves
    }
  }

  if not session.awaits_player or not session.record_consultation() { return }
  move = rival.counsel(session.game)
  (@counsel, @asked_in) = (move, session.voyage.without_record())
  helm.select(move.boat)
  helm.aim_at(move.to)
}

// Whether to ignore a pointer that has hovered from one point to another. A hand that rests on the
// mouse mustn't knock the aim off the counsel.
pub fn holds_aim(from: Point?, to: Point?) -> Bool { @counsel is not none and from == to }

// Aims the counseled boat at the star again if it's still picked, unless that would hide why a move
// was refused.
pub fn retake_aim() {
  move = @counsel else return
  if helm.boat == move.boat and helm.complaint is none { helm.aim_at(move.to) }
}

// Launching the same sea in round 1 leaves the position, but wipes the record. The new game mustn't
// keep help that its atlas wouldn't own up to.
live is_current =
  @asked_in == session.voyage.without_record() and session.voyage.has_mover_consulted()

task withdraw {
  run while @counsel is not none and not @is_current

  helm.let_go()
  @counsel = none
}
