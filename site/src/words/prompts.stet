// The line under the chart, which says what's happening or what the player can do about it.
import ../rules/fleet { Boat, Move }
import ../rules/game { Game }
import ../rules/grid { Point }
import ./advice
import ./nations { Opponent }

pub type Prompt =
  | last_haul
  | rowing(Move)
  | pondering
  | about(Move)
  | not_a_boat(Point)
  | aim(Boat)
  | pick

pub fn Prompt.sentence(self, game: Game, opponent: Opponent) -> Text {
  mover = opponent.short_name(game.to_move())
  match self {
    :last_haul => "The last nets are in. Send for the cartographer!"
    :rowing(move) => "The {mover} rows to {move.to.name()}."
    :pondering => "The {mover} is searching for a wedge…"
    :about(move) => advice.about(game, opponent, move)
    :not_a_boat(point) => why_not_a_boat(game, point)
    :aim(boat) => "Row boat {boat + 1} to any gold mark."
    :pick => "Your move, {mover}. Pick a boat, or drag one."
  }
}

fn why_not_a_boat(game: Game, point: Point) -> Text {
  side = game.to_move()
  if point == game.sea.fleet(side).buoy {
    return "The buoy is your capital, and it’s anchored. Pick a boat."
  }

  "First pick one of your three {if side == :west { "red" } else { "blue" }} boats."
}
