import ./fleet { Boat, Fleet, Move }
import ./game { Game }
import ./grid { Point, all_points }
import ./sea { Ground, Shoal }
import ./survey { SeaNumber }

pub fn at(name: Str) -> Point {
  all_points().first_where(point => point.name() == name) else panic("no such point")
}

pub fn fleet_at(buoy: Str, first: Str, second: Str, third: Str) -> Fleet {
  Fleet { buoy: at(buoy), boats: [at(first), at(second), at(third)] }
}

pub fn ground_at(name: Str, shoal: Shoal = 1) -> Ground { Ground { at: at(name), shoal } }

// A boat's number and where it goes, as in "1E2".
pub fn move_named(name: Str) -> Move { Move { boat: Boat(name[0] - '1'), to: at(name[1..]) } }

pub fn game_after(sea: SeaNumber, moves: Str) -> Game {
  var game = Game(sea)
  for name in moves.words() { game.play(move_named(name)) }

  game
}
