import ./fleet { Boat, Fleet, Move }
import ./game { Game }
import ./grid { Column, Point, Row }
import ./sea { Ground, Shoal }
import ./survey { SeaNumber }

// The point with a name such as "C4", read apart from the code that prints names.
pub fn at(name: Str) -> Point {
  Point { x: Column(name[0] - 'A'), y: Row((name[1..].to_int() else panic("no such row")) - 1) }
}

pub fn fleet_at(buoy: Str, first: Str, second: Str, third: Str) -> Fleet {
  Fleet { buoy: at(buoy), boats: [at(first), at(second), at(third)] }
}

pub fn ground_at(name: Str, shoal: Shoal = 1) -> Ground { Ground { at: at(name), shoal } }

// A boat's number and where it goes, as in "1E2".
pub fn move_named(name: Str) -> Move { Move { boat: Boat(name[0] - '1'), to: at(name[1..]) } }

pub fn moves_named(names: Str) -> List<Move> { names.words().list().map(name => move_named(name)) }

pub fn name_of(move: Move) -> Text { "{move.boat + 1}{move.to.name()}" }

pub fn game_after(sea: SeaNumber, moves: Str) -> Game {
  var game = Game(sea)
  for move in moves_named(moves) { game.play(move) }

  game
}
