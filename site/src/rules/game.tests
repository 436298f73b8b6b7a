import ./helpers { at }

fn row(boat: fleet.Boat, to: Str) -> Move { Move { boat, to: at(to) } }

// The west's boats start at D5, B7 and D9, and its buoy is at E7.
test "a boat rows up to three leagues, to a point that's free" {
  var game = Game(1)
  expect game.play(row(0, "G6")) fails Refusal.too_far
  expect game.play(row(0, each("D5", "E7", "B7"))) fails Refusal.occupied
  game.play(row(0, "G5"))
  expect game.sea.west.boats[0] == at("G5") and game.to_move() == :east
}

test "a move that the rope won't stretch to is allowed once the rope has grown" {
  // With boats at D2, B7 and D9, the rope takes 5.39 + 2.83 + 2.24 + 5.10 = 15.55 leagues.
  var game = Game.replay(1, [row(0, "D2"), row(1, "M7")])
  expect game.rope() == 17

  // Rowing on to D1 takes 6.32 + 2.83 + 2.24 + 6.08 = 17.47.
  expect game.play(row(0, "D1")) fails Refusal.rope_too_short
  game.play(row(1, "C7"))
  game.play(row(1, "N7"))
  game.play(row(0, "D1"))
}

test "a replay stops at the first move that's refused" {
  expect Game.replay(1, [row(0, "G5"), row(0, "A1"), row(1, "M7")]).turns.size == 1
}

test "any game lasts twelve rounds, and the score is the sum of its hauls" (
  number: SeaNumber,
  picks: [u8; 24],
) {
  var game = Game(number), west = 0, east = 0
  var shoals = Map.of(game.sea.grounds, ground => (ground.at, 1))
  for pick in picks {
    expect not game.is_over()
    choices = moves.legal_moves(game.sea, game.to_move(), game.rope())
    game.play(choices[pick % choices.size])
    if game.to_move() == :east { continue }
    for point in shoals.keys() {
      shoal = shoals.get(point) else panic("no such ground")
      (in_west, in_east) = (game.sea.west.claims(point), game.sea.east.claims(point))
      if in_west and not in_east { west += shoal }
      if in_east and not in_west { east += shoal }
      shoals[point] = if in_west == in_east { 1 } else { min(shoal + 1, 3) }
    }
  }

  expect game.is_over() and game.round() == 12 and game.rope() == 27
  expect (game.score(:west), game.score(:east)) == (west, east)
  expect game.play(row(0, "A1")) fails Refusal.game_over
}
