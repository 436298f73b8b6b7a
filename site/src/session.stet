// The game that's being played. It's saved after every move, and is the same in every tab.
import storage
import ./rules/fleet { Move }
import ./rules/rival { Plan }
import ./rules/survey { SeaNumber }
import ./voyage { Voyage }
import ./words/nations { Opponent }

live saved = storage.slot("voyage", Voyage { sea: 1, opponent: :principality })

pub live voyage = @saved.value
pub live opponent = @voyage.opponent
pub live game = @voyage.game()
pub live awaits_rival = @opponent.rival is not none and @game.to_move() == :east
pub live awaits_player = not @game.is_over() and not @awaits_rival

// A move that the rival is thinking about.
pub var pondered: Move? = none

pub fn play(move: Move) { @saved.set(@voyage.with_move(move)) }

pub fn take_back() { @saved.set(@voyage.taken_back()) }

pub fn start(sea: SeaNumber, against: Opponent) { @saved.set(Voyage { sea, opponent: against }) }

task play_rival {
  run while @awaits_rival
  restart on @voyage

  @pondered = none
  rival = @opponent.rival else return

  // The pause lets the player's move be drawn before the search holds up the page.
  await sleep(200ms)
  shortlist = best_for_each_boat(rival.plans(@game))
  for move in reverse shortlist {
    @pondered = move
    await sleep(300ms)
  }

  @pondered = none
  play(shortlist.first() else panic("a nation always has a move"))
}

fn best_for_each_boat(plans: [Plan]) -> List<Move> {
  var best = List<Move>()
  for plan in plans {
    if best.all(move => move.boat != plan.move.boat) { best.push(plan.move) }
  }

  best
}
