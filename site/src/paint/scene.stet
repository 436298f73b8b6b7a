// Puts together the chart that's played on.
import math { tau }
import ../rules/fleet { Boat, Move, Side }
import ../rules/game { Game }
import ../rules/grid { Point }
import ../rules/lookout { Danger }
import ../rules/moves { legal_moves }
import ../rules/sea { Sea }
import ./backdrop
import ./fish
import ./ink { Pen }
import ./layout { spot_of }
import ./marks
import ./motion
import ./signals
import ./vessels
import ./waters { border_of }

// What the nation whose turn it is has in hand.
pub type Activity =
  | idle
  | choosing
  | aiming(boat: Boat, proposal: Move?)
  | pondering(Move)
  | rowing(move: Move, fraction: F64)

pub fn paint(pen: Pen, game: Game, activity: Activity, danger: Danger?, seconds: F64) {
  backdrop.paint(pen, :living)
  (side, sea) = (game.to_move(), game.sea)
  match activity {
    :idle => paint_still(pen, sea, seconds)
    :choosing => {
      paint_waters(pen, sea)
      paint_wedge(pen, game, danger)
      for point in sea.fleet(side).boats { marks.paint_halo(pen, side, point, seconds) }
      paint_afloat(pen, sea, seconds)
    }
    :aiming(boat, proposal) => paint_aiming(pen, game, boat, proposal, danger, seconds)
    :rowing(move, fraction) => paint_rowing(pen, game, move, fraction, seconds)
    :pondering(move) => {
      paint_still(pen, sea, seconds)
      marks.paint_sketch(pen, sea.fleet(side), move, ink.color(side))
    }
  }

  if danger is some(found) {
    for point in found.grounds { signals.paint_warning(pen, point) }
  }
}

// This goes under the fish, the boats and the gold marks, so that it hides none of them.
fn paint_wedge(pen: Pen, game: Game, danger: Danger?) {
  wedge = danger?.wedge else return
  signals.paint_wedge(pen, game.sea.fleet(game.to_move().other()), wedge)
}

// A legal move is drawn as if it had been made, and any other is crossed out.
fn paint_aiming(pen: Pen, game: Game, boat: Boat, proposal: Move?, danger: Danger?, seconds: F64) {
  side = game.to_move()
  from = game.sea.fleet(side).boats[boat]
  move = proposal else Move { boat, to: from }
  refusal = game.refusal(move)
  sea = if refusal is none { game.sea.after(side, move) } else { game.sea }

  paint_waters(pen, sea)
  paint_wedge(pen, game, danger)
  paint_destinations(pen, game, boat)
  marks.paint_halo(pen, side, sea.fleet(side).boats[boat], seconds)
  if refusal is none { marks.paint_course(pen, side, from, move.to) }
  if refusal == :rope_too_short { marks.paint_sketch(pen, sea.fleet(side), move, ink.black) }
  paint_afloat(pen, sea, seconds)
  if refusal is not none and move.to != from { marks.paint_cross(pen, move.to) }
}

fn paint_destinations(pen: Pen, game: Game, boat: Boat) {
  for move in legal_moves(game.sea, game.to_move(), game.rope()) {
    if move.boat != boat { continue }
    is_ground = game.sea.grounds.any(ground => ground.at == move.to)
    marks.paint_destination(pen, move.to, is_ground)
  }
}

fn paint_still(pen: Pen, sea: Sea, seconds: F64) {
  paint_waters(pen, sea)
  paint_afloat(pen, sea, seconds)
}

pub fn paint_waters(pen: Pen, sea: Sea) {
  waters.paint(pen, border_of(sea.west), border_of(sea.east))
}

fn paint_rowing(pen: Pen, game: Game, move: Move, fraction: F64, seconds: F64) {
  (side, sea) = (game.to_move(), game.sea)
  from = sea.fleet(side).boats[move.boat]
  now_at = spot_of(from).toward(spot_of(move.to), motion.ease(fraction))
  ours =
    motion.taut(sea.fleet(side).vessels().map(at => if at == from { now_at } else { spot_of(at) }))
  theirs = border_of(sea.fleet(side.other()))
  if side == :west { waters.paint(pen, ours, theirs) } else { waters.paint(pen, theirs, ours) }

  marks.paint_course(pen, side, from, move.to)
  paint_afloat(pen, sea, seconds, except: from)
  vessels.paint_boat(pen, side, move.boat, now_at, seconds, stroke_phase: 3.0 * tau * fraction)
}

pub fn paint_afloat(pen: Pen, sea: Sea, seconds: F64, except: Point? = none) {
  fish.paint_around(pen, sea, seconds, () => {
    for side in Side.all {
      fleet = sea.fleet(side)
      vessels.paint_buoy(pen, side, spot_of(fleet.buoy), seconds)
      for boat, at in fleet.boats {
        if at != except { vessels.paint_boat(pen, side, boat, spot_of(at), seconds) }
      }
    }
  })
}
