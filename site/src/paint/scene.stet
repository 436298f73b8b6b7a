// Puts together the chart that's played on.
import math { tau }
import ../rules/fleet { Boat, Move, Side }
import ../rules/game { Game }
import ../rules/lookout { Danger }
import ../rules/moves { legal_moves }
import ../rules/sea { Sea }
import ./backdrop
import ./fish
import ./ink { Pen }
import ./layout { Spot, spot_of }
import ./marks
import ./motion
import ./signals
import ./vessels
import ./waters { border_of }

// What the nation whose turn it is has in hand.
pub type Activity =
  | idle
  | choosing
  | aiming(boat: Boat, proposal: Move?)
  | pondering(Move)
  | rowing(move: Move, fraction: F64)

// What the Admiralty has to show a person whose turn it is.
pub data Signals { danger: Danger?, counsel: Move? }

pub fn paint(pen: Pen, game: Game, activity: Activity, shown: Signals, seconds: F64) {
  backdrop.paint(pen, :living)
  (side, sea) = (game.to_move(), game.sea)
  match activity {
    :idle => paint_still(pen, sea, seconds)
    :choosing => {
      paint_waters(pen, sea)
      paint_wedge(pen, game, shown)
      for point in sea.fleet(side).boats { marks.paint_halo(pen, side, point, seconds) }
      paint_afloat(pen, sea, seconds)
    }
    :aiming(boat, proposal) => paint_aiming(pen, game, boat, proposal, shown, seconds)
    :rowing(move, fraction) => paint_rowing(pen, game, move, fraction, seconds)
    :pondering(move) => {
      paint_still(pen, sea, seconds)
      marks.paint_sketch(pen, sea.fleet(side), move, ink.color(side))
    }
  }

  if shown.counsel is some(move) {
    signals.paint_counsel(pen, move, activity == :aiming(move.boat, move))
  }

  if shown.danger is some(danger) {
    for point in danger.grounds { signals.paint_warning(pen, point) }
  }
}

// The wedge goes under the fish and the boats, so that it hides none of them.
fn paint_wedge(pen: Pen, game: Game, shown: Signals) {
  raider = game.sea.fleet(game.to_move().other())
  if shown.danger is some(danger) { signals.paint_wedge(pen, raider, danger.wedge) }
}

// A legal move is drawn as if it had been made, and any other is crossed out.
fn paint_aiming(pen: Pen, game: Game, boat: Boat, proposal: Move?, shown: Signals, seconds: F64) {
  side = game.to_move()
  from = game.sea.fleet(side).boats[boat]
  move = proposal else Move { boat, to: from }
  refusal = game.refusal(move)
  sea = game.preview(proposal)

  paint_waters(pen, sea)
  paint_wedge(pen, game, shown)
  paint_destinations(pen, game, boat)
  marks.paint_halo(pen, side, sea.fleet(side).boats[boat], seconds)
  if refusal is none { marks.paint_course(pen, side, from, move.to) }
  if refusal == :rope_too_short { marks.paint_sketch(pen, sea.fleet(side), move, ink.black) }
  paint_afloat(pen, sea, seconds)
  if refusal is not none and move.to != from { marks.paint_cross(pen, move.to) }
}

fn paint_destinations(pen: Pen, game: Game, boat: Boat) {
  for move in legal_moves(game.sea, game.to_move(), game.rope()) {
    if move.boat != boat { continue }
    is_ground = game.sea.grounds.any(ground => ground.at == move.to)
    marks.paint_destination(pen, move.to, is_ground)
  }
}

fn paint_still(pen: Pen, sea: Sea, seconds: F64) {
  paint_waters(pen, sea)
  paint_afloat(pen, sea, seconds)
}

pub fn paint_waters(pen: Pen, sea: Sea) {
  waters.paint(pen, border_of(sea.west), border_of(sea.east))
}

fn paint_rowing(pen: Pen, game: Game, move: Move, fraction: F64, seconds: F64) {
  (side, sea) = (game.to_move(), game.sea)
  from = sea.fleet(side).boats[move.boat]
  now_at = spot_of(from).toward(spot_of(move.to), motion.ease(fraction))
  ours =
    motion.taut(sea.fleet(side).vessels().map(at => if at == from { now_at } else { spot_of(at) }))
  theirs = border_of(sea.fleet(side.other()))
  if side == :west { waters.paint(pen, ours, theirs) } else { waters.paint(pen, theirs, ours) }

  marks.paint_course(pen, side, from, move.to)
  paint_afloat(pen, sea, seconds, except: spot_of(from))
  vessels.paint_boat(pen, side, move.boat, now_at, seconds, stroke_phase: 3.0 * tau * fraction)
}

pub fn paint_afloat(pen: Pen, sea: Sea, seconds: F64, except: Spot? = none) {
  fish.paint_around(pen, sea, seconds, () => {
    for side in Side.all {
      spots = sea.fleet(side).vessels().map(spot_of)
      vessels.paint_fleet(pen, side, spots, seconds, except: except)
    }
  })
}
