import json
import ./rules/endgames { long_game }
import ./rules/helpers { move_named, moves_named }

fn opening(opponent: Opponent, count: Int) -> Voyage {
  Voyage { sea: 1, opponent, moves: moves_named("1E2 2L6")[..count] }
}

test "taking back undoes one person's move, with any reply from a rival" {
  expect opening(:kingdom, 2).taken_back() == opening(:kingdom, 1)
  expect opening(:duchy, each(0, 1, 2)).taken_back() == opening(:duchy, 0)
}

test "a saved move that's refused doesn't block the next one" {
  tampered = Voyage { ..opening(:duchy, 0), moves: moves_named("1M1") }
  expect tampered.with_move(move_named("1E2")) == opening(:duchy, 1)
}

fn long_voyage(count: Int) -> Voyage {
  Voyage { sea: 77, opponent: :kingdom, moves: moves_named(long_game(count)) }
}

test "asking records the mover's round once, and nothing when the game is over" {
  (count, side, round) =
    each((0, Side.west, 1), (1, Side.east, 1), (20, Side.west, 11), (23, Side.east, 12))
  asked = long_voyage(count).with_consultation()
  expect asked.consulted == [Consultation { side, round: Round(round) }]
  expect asked.with_consultation() == asked
  expect long_voyage(24).with_consultation() == long_voyage(24)
}

test "asking goes by the moves that were accepted" {
  tampered = Voyage { ..opening(:duchy, 0), moves: List.filled(3, move_named("1M1")) }
  expect tampered.with_consultation().consulted == [Consultation { side: :west, round: 1 }]
}

test "moving, taking back and returning to a round all keep the record" {
  asked = long_voyage(20).with_consultation()
  for later in [asked.with_move(move_named("1K3")), asked.taken_back(), asked.back_to(8)] {
    expect later.consulted == [Consultation { side: :west, round: 11 }]
  }
}

test "a game that was saved without a record opens with its moves, and an empty record" {
  saved = `{"sea":1,"opponent":"duchy","moves":[{"boat":0,"to":{"x":4,"y":1}}]}`
  expect json.decode<Voyage>(saved) == opening(:duchy, 1)
  expect json.decode<Voyage>(saved).consulted.is_empty()
}
