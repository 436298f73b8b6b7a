// A game of twelve rounds. In each, the west moves a boat, the east moves a boat, and then both
// haul in their nets.
import ./border
import ./fleet { Fleet, Move, Side }
import ./grid
import ./moves { Refusal }
import ./rope
import ./sea { Sea }
import ./survey { SeaNumber }

pub const round_count = 12

pub type Round = Int where 1 <= it <= round_count

// Each nation's rope, in leagues. It gains one every round, so a border that fitted still fits.
pub fn rope_in_round(round: Int) -> Int { 15 + min(round, round_count) }

pub data Turn { side: Side, move: Move, before: Sea }

pub fn Turn.after(self) -> Sea { @before.after(@side, @move) }

pub type Game {
  pub readonly sea: Sea,
  pub readonly turns: List<Turn>,
  // The sea as it stood at the end of each round, when the nets came in.
  pub readonly rounds: List<Sea>,
}
  claim @turns.size <= 2 * round_count and @rounds.size == @turns.size / 2
  // Each rope is always long enough.
  claim every side: Side {
    @sea.fleet(side).rope_needed() <= rope_in_round(@rounds.size + 1) * rope.league
  }
  // No two vessels share a point.
  claim are_apart(@sea.west, @sea.east)
  // The record that the gazette and the atlas are made from is the game that was played.
  claim every i, turn in @turns {
    turn.side == (if i % 2 == 0 { Side.west } else { Side.east })
      and sea_left_by(turn) == if i + 1 < @turns.size { @turns[i + 1].before } else { @sea }
  }
  claim every i, sea in @rounds { sea == @turns[2 * i + 1].after() }

// Shoals change once a round, when the east has moved and the nets have come in.
spec fn sea_left_by(turn: Turn) -> Sea {
  if turn.side == :east { turn.after().next_season() } else { turn.after() }
}

spec fn are_apart(west: Fleet, east: Fleet) -> Bool {
  every i in 0..4 {
    every j in 0..4 {
      west.vessels()[i] != east.vessels()[j]
        and (i == j or west.vessels()[i] != west.vessels()[j])
        and (i == j or east.vessels()[i] != east.vessels()[j])
    }
  }
}

pub fn Game.new(number: SeaNumber) -> Game {
  claim result.sea == survey.chart(number) and result.turns.is_empty()
  claim result.score(:west) == 0 and result.score(:east) == 0

  sea = survey.chart(number)

  // Both fleets fit the first rope.
  proof border.the_starting_fleets_fit(:west)
  proof border.the_starting_fleets_fit(:east)
  Game { sea, turns: [], rounds: [] }
}

pub fn Game.is_over(self) -> Bool { @rounds.size == round_count }

// The round that's being played, counting from 1, or the last one once the game is over.
pub fn Game.round(self) -> Int {
  claim result == if @turns.size == 24 { 12 } else { @turns.size / 2 + 1 }

  min(@rounds.size + 1, round_count)
}

pub fn Game.to_move(self) -> Side {
  if @turns.size % 2 == 0 { :west } else { :east }
}

pub fn Game.rope(self) -> Int {
  claim @is_over() or result == 16 + @rounds.size

  rope_in_round(@round())
}

pub fn Game.score(self, side: Side) -> Int { @rounds.sum(sea => sea.haul(side)) }

// The sea as the game began.
pub fn Game.opening(self) -> Sea { @turns.first()?.before else @sea }

// The sea as the game began, and then at the end of each round.
pub fn Game.ages(self) -> List<Sea> {
  claim result.size == @turns.size / 2 + 1 and result[0] == @opening()
  claim every round in 1..result.size { result[round] == @turns[2 * round - 1].after() }

  [@opening()] + @rounds
}

// The nation that has landed more fish, or none if they're level.
pub fn Game.leader(self) -> Side? {
  claim every side: Side { (result == side) == (@score(side) > @score(side.other())) }

  (west, east) = (@score(:west), @score(:east))
  if west == east { none } else if west > east { :west } else { :east }
}

pub fn Game.refusal(self, move: Move) -> Refusal? {
  if @is_over() { return :game_over }
  moves.refusal(@sea, @to_move(), move, @rope())
}

// The sea as it would be after the move in hand, or as it is if there's no legal move in hand.
pub fn Game.preview(self, in_hand: Move?) -> Sea {
  if in_hand is some(move) and @refusal(move) is none { @sea.after(@to_move(), move) } else { @sea }
}

pub fn Game.play(edit self, move: Move) {
  spec side = old @to_move()
  spec moved = (old @sea.fleet(side)).after(move)
  spec rowed = (old @sea).after(side, move)
  claim succeeds
    == (old @turns.size < 24
      and grid.squared_distance(old @sea.fleet(side).boats[move.boat], move.to) <= 16
      and not old @sea.is_occupied(move.to)
      and moved.rope_needed() <= old @rope() * rope.league)
  claim succeeds == (old @refusal(move) is none)
  claim if fails { identical(self, old self) }

  // One boat moves, and then it's the other nation's turn.
  claim if succeeds {
    @sea.fleet(side) == moved and @sea.fleet(side.other()) == old @sea.fleet(side.other())
  }

  claim if succeeds {
    @turns.size == old @turns.size + 1 and @to_move() == side.other()
  }

  // The nets come in once a round, after the east's move.
  claim if succeeds {
    every nation: Side {
      @score(nation) == old @score(nation) + if side == :east { rowed.haul(nation) } else { 0 }
    }
  }

  // The shoals grow once a round, after that haul, and no ground ever moves.
  claim if succeeds {
    @sea == if side == :east { rowed.next_season() } else { rowed }
  }

  claim @sea.grounds.size == old @sea.grounds.size
  claim every i, ground in old @sea.grounds { @sea.grounds[i].at == ground.at }

  // The record only gains this turn.
  claim if succeeds {
    @turns == old @turns + [Turn { side, move, before: old @sea }]
  }

  if @refusal(move) is some(why) { fail why }
  turn = Turn { side: @to_move(), move, before: @sea }
  @sea = turn.after()
  if turn.side == :east {
    @rounds.push(@sea)
    @sea = @sea.next_season()
  }

  @turns.push(turn)
}

// Plays these moves from the start, and stops at any that the rules refuse.
pub fn Game.replay(number: SeaNumber, played: [Move]) -> Game {
  claim result.opening() == survey.chart(number)
  claim result.turns.size <= played.size
  claim every i, turn in result.turns { turn.move == played[i] }
  claim if played.get(result.turns.size) is some(next) { result.refusal(next) is not none }

  var game = Game(number)
  for move in played {
    game.play(move) catch _ { break }
  }

  game
}
