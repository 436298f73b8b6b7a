import ./endgames
import ./helpers { at, fleet_at, game_after, ground_at, move_named, name_of }
import ./sea { Ground }
import ./survey { SeaNumber }

// The west holds the square from A3 to E7. The east's boat at I5 can reach E5, or I1, but not both.
fn standoff(grounds: List<Ground>) -> Sea {
  Sea { west: fleet_at("A3", "E3", "E7", "A7"), east: fleet_at("K6", "I5", "L7", "L6"), grounds }
}

fn after_choice(rival: Rival, sea: Sea, round: Int) -> Sea {
  sea.after(:east, rival.rank(sea, :east, round)[0].move)
}

test "an appraisal subtracts the disputed fish" {
  sea = standoff([ground_at("E5", shoal: 3), ground_at("I5", shoal: 2), ground_at("B4")])
  raided = sea.after(:east, Move { boat: 0, to: at("E5") })
  found = appraise(Sea { ..raided, grounds: sea.grounds + [ground_at("K6")] }, :east, 1)
  expect (found.enclosed, found.disputed, found.profit()) == (4, 3, 1)
}

test "a rival prefers one fish in open water to one that it could only dispute" {
  sea = standoff([ground_at("E5"), ground_at("J2")])
  chosen = after_choice(each(Rival.duchy, Rival.principality, Rival.empire), sea, 12)
  expect (chosen.haul(:west), chosen.haul(:east)) == (1, 1)
}

test "it drives a thin wedge into a rich ground, though that earns it nothing" {
  sea = standoff([ground_at("E5", shoal: 3)])
  chosen = after_choice(each(Rival.duchy, Rival.principality), sea, 3)
  expect (chosen.haul(:west), chosen.haul(:east)) == (0, 0)
  expect chosen.east.area() <= 5.0
}

// The boat at H6 spoils E6 from there or from D6, and the search comes to D6 first.
test "of two wedges that spoil the same fish, it drives the one that takes less rope" {
  sea = Sea { ..standoff([ground_at("E6", shoal: 3)]), east: fleet_at("K6", "H6", "L7", "L5") }
  plans = each(Rival.principality, Rival.empire).rank(sea, :east, 12)
  expect plans[..2].map(plan => plan.move.to.name()) == ["E6", "D6"]
  expect plans[0].worth == plans[1].worth
}

test "the empire prepares a wedge that takes two moves" {
  first = after_choice(:empire, standoff([ground_at("C5", shoal: 3)]), 6)
  expect first.haul(:west) == 3
  expect after_choice(:empire, first, 7).haul(:west) == 0
}

// The east holds K6 and its one fish. A row of one league keeps it so.
fn rating_at_home(rival: Rival, round: Int) -> Int {
  rival.rate(standoff([ground_at("K6")]), :east, round, Move { boat: 2, to: at("M6") })
}

// The ground would give 1, 2 and 3 fish. The Empire adds the next round's outlook, which is 2, 3
// and 3 since the shoal will have grown, and nobody counts a haul after the twelfth round.
test rating_at_home {
  :duchy, 1         => 9   // 10 - 1
  :duchy, 12        => 9   // 10 - 1
  :principality, 11 => 30  // 10 + 20
  :principality, 12 => 10
  :empire, 9        => 140  // (10 + 20 + 30) + (20 + 30 + 30)
  :empire, 10       => 110  // (10 + 20 + 30) + (20 + 30)
  :empire, 11       => 50   // (10 + 20) + 20
  :empire, 12       => 10
}

fn duel(number: SeaNumber, west: Rival, east: Rival) -> Game {
  var game = Game(number)
  while not game.is_over() {
    mover = if game.to_move() == :west { west } else { east }
    game.play(mover.plans(game)[0].move)
  }

  game
}

test "each rival beats the one below it over three seas, and contests its grounds" {
  set_time_limit(2m)
  (weaker, stronger) = each((Rival.duchy, Rival.principality), (Rival.principality, Rival.empire))
  games = [1, 2, 3].map(number => duel(SeaNumber(number), weaker, stronger))
  expect games.sum(game => game.score(:east) - game.score(:west)) > 0
  expect games.all(game => game.rounds.any(sea => sea.fish(:disputed) > 0))
  expect stronger.plans(games[0]).is_empty()
}

fn record_of(game: Game) -> Text { game.turns.map(turn => name_of(turn.move)).join(" ") }

// These come from a separate model of the rivals, which shares no code with them. They fix each
// rival's spite, sloth and horizon, which the claims take as given.
test "each rival plays a whole game as the model does, from either side" {
  set_time_limit(2m)
  expect record_of(duel(42, :duchy, :principality))
    == "3F10 3H2 1F5 1H6 1G5 1G7 2B6 2K5 1H4 1E9 1I3 1C7 "
      + "1J4 1E9 3G11 1E11 1I3 1B9 1J4 1E11 1J2 1B11 1K2 1A9"
  expect record_of(duel(9999, :principality, :empire))
    == "1E2 3I2 3E8 2M2 2B7 1J8 3E10 3H2 2B8 3G2 2A10 2M1 "
      + "2A9 3F2 2A10 1K5 3G10 3C2 3H10 2M2 3I10 1J8 1D4 2M1"
  expect record_of(duel(1, :empire, :duchy))
    == "1E2 1I10 3F6 3J4 3H6 3I3 2C5 2L6 3J8 3F4 1I2 3E5 "
      + "3H10 3D4 2D2 2L4 2D1 3E2 2C3 3D4 3I11 2M4 1I1 3E2"
}

test "a shortlist has each boat's best move, in the order of their ratings" {
  game = Game(each(SeaNumber(1), SeaNumber(42)))
  rival = each(Rival.duchy, Rival.principality, Rival.empire)
  moves = rival.plans(game).map(plan => plan.move)
  firsts = [0, 1, 2].filter_map(boat => moves.find_where(move => move.boat == boat))
  expect rival.shortlist(game) == firsts.sorted().map(i => moves[i])
  expect firsts.size == 3
}

// The rival's last move, and then the final scores, with the west's first.
fn finish(rival: Rival, sea: SeaNumber, moves: Str) -> (Move, Int, Int) {
  var game = game_after(sea, moves)
  reply = rival.plans(game)[0].move
  game.play(reply)
  (reply, game.score(:west), game.score(:east))
}

test "a rival wins with its last move, though it rates a tie or a loss higher" {
  expect finish(:principality, 65, endgames.on_sea_65) == (move_named("3B7"), 202, 203)
  expect finish(:duchy, 80, endgames.on_sea_80) == (move_named("1C10"), 182, 183)
}

test "a rival that can't win with its last move ties" {
  expect finish(:principality, 64, endgames.on_sea_64) == (move_named("3J1"), 281, 281)
}

test "a rival doesn't chase a wider margin" {
  expect finish(:duchy, 41, endgames.on_sea_41) == (move_named("2K10"), 142, 160)
  wider = game_after(41, "{endgames.on_sea_41} 1C8")
  expect (wider.score(:west), wider.score(:east)) == (137, 157)
}
