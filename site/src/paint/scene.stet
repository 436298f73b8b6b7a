// Puts together the chart that's played on.
import ../rules/fleet { Boat, Move, Side }
import ../rules/game { Game }
import ../rules/moves { legal_moves }
import ../rules/sea { Sea }
import ./backdrop
import ./fish
import ./ink { Pen }
import ./layout { spot_of }
import ./marks
import ./vessels
import ./waters { border_of }

// What the nation whose turn it is has in hand.
pub type Activity = idle | choosing | aiming(boat: Boat, proposal: Move?) | pondering(Move)

pub fn paint(pen: Pen, game: Game, activity: Activity, seconds: F64) {
  backdrop.paint(pen, :living)
  (side, sea) = (game.to_move(), game.sea)
  match activity {
    :idle => paint_still(pen, sea, seconds)
    :choosing => {
      paint_waters(pen, sea)
      for point in sea.fleet(side).boats { marks.paint_halo(pen, side, point, seconds) }
      paint_afloat(pen, sea, seconds)
    }
    :aiming(boat, proposal) => paint_aiming(pen, game, boat, proposal, seconds)
    :pondering(move) => {
      paint_still(pen, sea, seconds)
      marks.paint_sketch(pen, sea.fleet(side), move, ink.color(side))
    }
  }
}

// A legal move is drawn as if it had been made, and any other is crossed out.
fn paint_aiming(pen: Pen, game: Game, boat: Boat, proposal: Move?, seconds: F64) {
  side = game.to_move()
  from = game.sea.fleet(side).boats[boat]
  move = proposal else Move { boat, to: from }
  refusal = game.refusal(move)
  sea = if refusal is none { game.sea.after(side, move) } else { game.sea }

  paint_waters(pen, sea)
  paint_destinations(pen, game, boat)
  marks.paint_halo(pen, side, sea.fleet(side).boats[boat], seconds)
  if refusal is none { marks.paint_course(pen, side, from, move.to) }
  if refusal == :rope_too_short { marks.paint_sketch(pen, sea.fleet(side), move, ink.black) }
  paint_afloat(pen, sea, seconds)
  if refusal is not none and move.to != from { marks.paint_cross(pen, move.to) }
}

fn paint_destinations(pen: Pen, game: Game, boat: Boat) {
  for move in legal_moves(game.sea, game.to_move(), game.rope()) {
    if move.boat != boat { continue }
    is_ground = game.sea.grounds.any(ground => ground.at == move.to)
    marks.paint_destination(pen, move.to, is_ground)
  }
}

fn paint_still(pen: Pen, sea: Sea, seconds: F64) {
  paint_waters(pen, sea)
  paint_afloat(pen, sea, seconds)
}

fn paint_waters(pen: Pen, sea: Sea) { waters.paint(pen, border_of(sea.west), border_of(sea.east)) }

fn paint_afloat(pen: Pen, sea: Sea, seconds: F64) {
  fish.paint_grounds(pen, sea, seconds)
  for side in Side.all {
    fleet = sea.fleet(side)
    vessels.paint_buoy(pen, side, spot_of(fleet.buoy), seconds)
    for boat in 0..3 {
      vessels.paint_boat(pen, side, boat, spot_of(fleet.boats[boat]), seconds)
    }
  }

  fish.paint_tags(pen, sea)
}
