import ./endgames { long_game }
import ./fleet { Boat }
import ./grid { all_points }
import ./helpers { at, fleet_at, game_after, ground_at, move_named }
import ./survey { SeaNumber }

fn danger(grounds: Str, wedge: Str, fish: Int) -> Danger? {
  Danger { grounds: grounds.words().list().map(name => at(name)), wedge: move_named(wedge), fish }
}

test "red's dangers follow a legal move in hand, and otherwise the boats as they stand" {
  game = game_after(77, long_game(20))
  expect look_out(game, none) == danger("E5 E7 F8 G2", "1E9", 9)
  expect look_out(game, move_named("1K3")) == danger("E5 E7 F8", "1E9", 9)
  expect look_out(game, move_named("1L1")) == danger("E5 E7 F8 G2", "1E9", 9)
  expect look_out(Game(1), none) is none
}

test "blue's dangers go by the next round's shoals and rope" {
  game = game_after(77, long_game(21))
  expect look_out(game, none) == danger("F3 K5", "1K5", 3)
  expect look_out(game, move_named("2M3")) == danger("F3 J3 K5 L3", "2C3", 4)
}

test "in round 12 red can still be in danger, and blue can't" {
  expect look_out(game_after(77, long_game(22)), none) is not none
  game = game_after(77, long_game(23))
  expect look_out(game, none) is none
  expect legal_moves(game.sea, :east, 27).all(move => look_out(game, move) is none)
}

// The east's fleet is the same above and below row 6, so boats 1 and 3 have equal wedges.
test "of two wedges with the same fish and rope, the worst is the lower boat's" {
  (first, third) = each(("I5", "I7"), ("I7", "I5"))
  sea = Sea {
    west: fleet_at("A3", "F3", "F9", "A9"),
    east: fleet_at("K6", first, "L6", third),
    grounds: [ground_at("F6")],
  }

  expect danger_from(sea, :east, 20) == danger("F6", "1F6", 1)
}

// Boat 1 can reach either ground but not spoil both, and needs the same rope for each.
test "of one boat's equal wedges, the worst is the northmost, and then the westmost" {
  west = fleet_at("A1", "M1", "M11", "A11")
  across = Sea {
    west,
    east: fleet_at("K6", "I6", "L6", "J6"),
    grounds: [ground_at("F8"), ground_at("F4")],
  }

  expect danger_from(across, :east, 20) == danger("F4 F8", "1F4", 1)
  down = Sea {
    west,
    east: fleet_at("G9", "G7", "G10", "G8"),
    grounds: [ground_at("I4"), ground_at("E4")],
  }

  expect danger_from(down, :east, 20) == danger("E4 I4", "1E4", 1)
}

// Plays every reply there is, in the order that settles the last ties, and sees what it spoils.
fn model(rowed: Game) -> Danger? {
  var marked = Set<Point>(), worst: (Move, Int, Int)? = none
  for boat in 0..3 {
    for to in all_points() {
      var raided = rowed
      raided.play(Move { boat, to }) catch _ { continue }
      lost = rowed.sea.grounds.filter(ground => {
        raided.sea.status(ground.at) == :disputed and rowed.sea.status(ground.at) != :disputed
      })

      for ground in lost { marked.add(ground.at) }
      fish = lost.sum(ground => ground.shoal)
      needed = raided.sea.fleet(rowed.to_move()).rope_needed()
      (_, most, least) = worst else (Move { boat, to }, 0, 0)
      if fish > most or (fish == most and needed < least) {
        worst = (Move { boat, to }, fish, needed)
      }
    }
  }

  (wedge, fish, _) = try worst
  grounds = all_points().sorted_by(point => point.x).filter(point => marked.has(point))
  Danger { grounds, wedge, fish }
}

test "on every turn of any game, the lookout foresees just what the replies do" (
  number: SeaNumber,
  picks: [u8; 24],
) {
  set_time_limit(2m)
  var game = Game(number)
  for pick in picks {
    choices = legal_moves(game.sea, game.to_move(), game.rope())
    move = choices[pick % choices.size]
    foreseen = look_out(game, move)
    game.play(move)
    expect foreseen == model(game)
  }
}

test "it does so for every move that could be in hand, in a game that's closely fought" {
  set_time_limit(2m)
  game = game_after(77, long_game(each(16..24)))
  for move in legal_moves(game.sea, game.to_move(), game.rope()) {
    var rowed = copy game
    rowed.play(move)
    expect look_out(game, move) == model(rowed)
  }
}
