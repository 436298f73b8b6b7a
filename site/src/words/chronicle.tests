import ../rules/fleet { Move }
import ../rules/helpers { at, fleet_at, ground_at }
import ../rules/sea { Sea }

// The west holds E5 and B4, the east holds I5 and K6, and I1 is open.
fn east_rows(boat: fleet.Boat, to: Str) -> Turn {
  before = Sea {
    west: fleet_at("A3", "E3", "E7", "A7"),
    east: fleet_at("K6", "I5", "L7", "L6"),
    grounds: [
      ground_at("E5", shoal: 3),
      ground_at("B4"),
      ground_at("I5", shoal: 2),
      ground_at("K6"),
      ground_at("I1"),
    ],
  }

  Turn { side: :east, move: Move { boat, to: at(to) }, before }
}

test "a move is reported by what it did to the grounds" {
  expect deed_of(east_rows(0, "E5")) == :wedge(1)
  expect deed_of(east_rows(0, "I1")) == :annexation(1)
  expect deed_of(east_rows(0, "K5")) == :retreat(1)
  expect deed_of(east_rows(1, "M8")) == :maneuver
}

test "rowing out of a dispute is a retreat" {
  back = Turn {
    side: :east,
    move: Move { boat: 0, to: at("G5") },
    before: east_rows(0, "E5").after(),
  }

  expect deed_of(back) == :retreat(1)
}

test "a wedge's report counts grounds, and its accounts count fish" {
  turn = east_rows(0, "E5")
  expect report(turn, 0, :duchy)
    == "The Duchy rows to E5, and its wedge spoils 1 ground. It claims to be lost."
  expect accounts(turn) == "4 fish enclosed, less 3 disputed, leaves 1."
}
