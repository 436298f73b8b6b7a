import ./helpers { at, fleet_at, ground_at }
import ./sea { Ground }
import ./survey { SeaNumber }

// The west holds the square from A3 to E7. The east's boat at I5 can reach E5, or I1, but not both.
fn standoff(grounds: List<Ground>) -> Sea {
  Sea { west: fleet_at("A3", "E3", "E7", "A7"), east: fleet_at("K6", "I5", "L7", "L6"), grounds }
}

fn after_choice(rival: Rival, sea: Sea, round: Int) -> Sea {
  sea.after(:east, rival.rank(sea, :east, round)[0].move)
}

test "an appraisal subtracts the disputed fish" {
  sea = standoff([ground_at("E5", shoal: 3), ground_at("I5", shoal: 2), ground_at("B4")])
  raided = sea.after(:east, Move { boat: 0, to: at("E5") })
  found = appraise(Sea { ..raided, grounds: sea.grounds + [ground_at("K6")] }, :east, 1)
  expect (found.enclosed, found.disputed, found.profit()) == (4, 3, 1)
}

test "a rival prefers one fish in open water to one that it could only dispute" {
  sea = standoff([ground_at("E5"), ground_at("J2")])
  chosen = after_choice(each(Rival.duchy, Rival.principality, Rival.empire), sea, 12)
  expect (chosen.haul(:west), chosen.haul(:east)) == (1, 1)
}

test "it drives a thin wedge into a rich ground, though that earns it nothing" {
  sea = standoff([ground_at("E5", shoal: 3)])
  chosen = after_choice(each(Rival.duchy, Rival.principality), sea, 3)
  expect (chosen.haul(:west), chosen.haul(:east)) == (0, 0)
  expect chosen.east.area() <= 5.0
}

test "the empire prepares a wedge that takes two moves" {
  first = after_choice(:empire, standoff([ground_at("C5", shoal: 3)]), 6)
  expect first.haul(:west) == 3
  expect after_choice(:empire, first, 7).haul(:west) == 0
}

// The east holds K6 and its one fish. A row of one league keeps it so.
fn rating_at_home(rival: Rival, round: Int) -> Int {
  rival.rate(standoff([ground_at("K6")]), :east, round, Move { boat: 2, to: at("M6") })
}

// The ground would give 1, 2 and 3 fish. The Empire adds the next round's outlook, which is 2, 3
// and 3 since the shoal will have grown, and nobody counts a haul after the twelfth round.
test rating_at_home {
  :duchy, 1         => 9   // 10 - 1
  :duchy, 12        => 9   // 10 - 1
  :principality, 11 => 30  // 10 + 20
  :principality, 12 => 10
  :empire, 9        => 140  // (10 + 20 + 30) + (20 + 30 + 30)
  :empire, 10       => 110  // (10 + 20 + 30) + (20 + 30)
  :empire, 11       => 50   // (10 + 20) + 20
  :empire, 12       => 10
}

fn duel(number: SeaNumber, west: Rival, east: Rival) -> Game {
  var game = Game(number)
  while not game.is_over() {
    mover = if game.to_move() == :west { west } else { east }
    game.play(mover.plans(game)[0].move)
  }

  game
}

test "each rival beats the one below it over three seas, and contests its grounds" {
  set_time_limit(2m)
  (weaker, stronger) = each((Rival.duchy, Rival.principality), (Rival.principality, Rival.empire))
  games = [1, 2, 3].map(number => duel(SeaNumber(number), weaker, stronger))
  expect games.sum(game => game.score(:east) - game.score(:west)) > 0
  expect games.all(game => game.rounds.any(sea => sea.fish(:disputed) > 0))
  expect stronger.plans(games[0]).is_empty()
}
