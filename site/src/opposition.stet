// Plays the rival's turn: it thinks where the player can see, and then replies.
import ./rules/fleet { Move }
import ./rules/game { Game }
import ./rules/rival { Rival }
import ./session

// A move that the rival is thinking about.
pub var pondered: Move? = none

task take_rivals_turn {
  run while session.awaits_rival
  restart on session.voyage

  // It plays none if it's stopped first, as it is by a take-back.
  claim session.play.calls.size <= 1

  @pondered = none
  await play_rival(session.opponent.rival else return)
}

fn play_rival(rival: Rival) {
  claim session.play.calls.size == 1

  // A hidden tab gets no frames, so it leaves the reply to the tab that's being played in.
  _ = await Window.next_frame()
  session.play(await ponder(rival, session.game))
}

// Sketches the rival's best move with each boat, and chooses the best of all.
fn ponder(rival: Rival, position: Game) -> Move {
  claim rival.plans(position).first()?.move == result

  shortlist = rival.shortlist(position)
  for move in reverse shortlist {
    @pondered = move
    await sleep(300ms)
  }

  @pondered = none
  shortlist.first() else panic("a nation always has a move")
}
