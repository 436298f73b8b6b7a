import ./rules/helpers { at }

fn opening(opponent: Opponent, count: Int) -> Voyage {
  moves = [Move { boat: 0, to: at("E2") }, Move { boat: 1, to: at("L6") }]
  Voyage { sea: 1, opponent, moves: moves[..count] }
}

test "taking back undoes one person's move, with any reply from a rival" {
  expect opening(:kingdom, 2).taken_back() == opening(:kingdom, 1)
  expect opening(:duchy, each(0, 1, 2)).taken_back() == opening(:duchy, 0)
}

test "a saved move that's refused doesn't block the next one" {
  tampered = Voyage { ..opening(:duchy, 0), moves: [Move { boat: 0, to: at("M1") }] }
  expect tampered.with_move(Move { boat: 0, to: at("E2") }) == opening(:duchy, 1)
}
