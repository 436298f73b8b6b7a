import ./helpers { at, move_named, moves_named }

// The west's boats start at C4, A6 and C8, and its buoy is at D6.
test "a boat rows up to four leagues, to a point that's free" {
  var game = Game(1)
  expect game.play(move_named("1G5")) fails Refusal.too_far
  expect game.play(move_named(each("1C4", "1D6", "1A6"))) fails Refusal.occupied
  game.play(move_named("1G4"))
  expect game.sea.west.boats[0] == at("G4") and game.to_move() == :east
}

test "a move that the rope won't stretch to is allowed once the rope has grown" {
  var game = Game.replay(1, moves_named("1G4 2L6"))
  expect game.rope() == 17

  // With boats at H3, A6 and C8, the rope takes 7.62 + 7.07 + 2.83 = 17.52 leagues.
  expect game.play(move_named("1H3")) fails Refusal.rope_too_short
  game.play(move_named("1G3"))
  game.play(move_named("2M6"))
  game.play(move_named("1H3"))
}

test "a replay stops at the first move that's refused" {
  expect Game.replay(1, moves_named("1G4 1A1 2L6")).turns.size == 1
}

test "any game lasts twelve rounds, and the score is the sum of its hauls" (
  number: SeaNumber,
  picks: [u8; 24],
) {
  var game = Game(number), west = 0, east = 0
  var shoals = Map.of(game.sea.grounds, ground => (ground.at, 1))
  for pick in picks {
    expect not game.is_over()
    choices = moves.legal_moves(game.sea, game.to_move(), game.rope())
    game.play(choices[pick % choices.size])
    if game.to_move() == :east { continue }
    for point in shoals.keys() {
      shoal = shoals.get(point) else panic("no such ground")
      (in_west, in_east) = (game.sea.west.claims(point), game.sea.east.claims(point))
      if in_west and not in_east { west += shoal }
      if in_east and not in_west { east += shoal }
      shoals[point] = if in_west == in_east { 1 } else { min(shoal + 1, 3) }
    }
  }

  expect game.is_over() and game.round() == 12 and game.rope() == 27
  expect (game.score(:west), game.score(:east)) == (west, east)
  expect game.play(move_named("1A1")) fails Refusal.game_over
}
