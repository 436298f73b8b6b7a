import ./rules/endgames { hopeless_game, long_game }
import ./rules/helpers { move_named, moves_named }
import ./rules/moves { legal_moves }
import ./rules/survey { SeaNumber }
import ./words/nations { Opponent }

fn voyage_of(sea: SeaNumber, opponent: Opponent, moves: Str) -> Voyage {
  Voyage { sea, opponent, moves: moves_named(moves) }
}

fn finding_of(voyage: Voyage) -> Finding? {
  var inquiry = inquiry_into(voyage) else panic("there's no inquiry")
  loop {
    match inquiry.advance() {
      :sitting(next) => inquiry = next
      :found(finding) => return finding
      :hopeless => return none
    }
  }
}

// Plays on from a round as the page would, by saving each move and replaying the save.
fn replayed_from(voyage: Voyage, round: Round) -> Game {
  var saved = voyage.back_to(round)
  while not saved.game().is_over() {
    mover = if saved.moves.size % 2 == 0 { Rival.empire } else { voyage.opponent.rival else break }
    saved = saved.with_move(mover.plans(saved.game())[0].move)
  }

  saved.game()
}

test "the inquiry finds the latest round that wins, and not the one that wins by most" {
  set_time_limit(2m)
  voyage = voyage_of(77, :principality, long_game(24))
  expect finding_of(voyage) == Finding { round: 8, move: move_named("3H9"), west: 184, east: 183 }
  earlier = replayed_from(voyage, 6)
  expect earlier.score(:west) - earlier.score(:east) > 1
}

test "a tied game has an inquiry, in which a tie isn't a win" {
  set_time_limit(2m)
  voyage = voyage_of(64, :principality, "{endgames.on_sea_64} 3J1")
  expect finding_of(voyage) == Finding { round: 9, move: move_named("2C2"), west: 277, east: 272 }
  expect replayed_from(voyage, Round(each(10, 11, 12))).leader() is none
}

test "there's no finding if counsel at best ties" {
  set_time_limit(3m)
  voyage = voyage_of(27, :empire, hopeless_game)
  expect finding_of(voyage) is none
  tied = replayed_from(voyage, 1)
  expect (tied.score(:west), tied.score(:east)) == (185, 185)
}

test "there's no inquiry into a win, a game against a friend or one that isn't over" {
  expect inquiry_into(voyage_of(80, :duchy, "{endgames.on_sea_80} 2M8")) is none
  expect inquiry_into(voyage_of(77, :kingdom, long_game(24))) is none
  expect inquiry_into(voyage_of(77, :principality, long_game(each(0, 22, 23)))) is none

  // The last move here is refused, so the game stops short of it.
  expect inquiry_into(voyage_of(77, :principality, "{long_game(23)} 1A1")) is none
}

// Red plays as the Principality would, and then rows anywhere for the last few rounds.
fn blundered(sea: SeaNumber, opponent: Opponent, rounds: Int) -> Voyage {
  var voyage = Voyage { sea, opponent }
  for turn in 0..24 {
    game = voyage.game()
    choices = legal_moves(game.sea, game.to_move(), game.rope())
    move = if turn % 2 == 1 {
      (opponent.rival else panic("not a rival")).choice(game)
    } else if turn >= 24 - 2 * rounds {
      choices[(7 * sea + turn) % choices.size]
    } else {
      Rival.principality.choice(game)
    }

    voyage = voyage.with_move(move)
  }

  voyage
}

test "against every rival, a finding is what playing on from the save gives" {
  set_time_limit(5m)
  opponent = each(Opponent.duchy, Opponent.principality, Opponent.empire)
  voyage = blundered(SeaNumber(each(1, 42, 9999)), opponent, 6)
  var expected: Finding? = none
  for round in reverse 1..=12 {
    game = replayed_from(voyage, round)
    (west, east) = (game.score(:west), game.score(:east))
    if west > east {
      expected = Finding { round, move: game.turns[2 * round - 2].move, west, east }
      break
    }
  }

  expect finding_of(voyage) == expected
}
