// The news of every move, with the latest first. Until there's any, it has the rules.
import ../session
import ../words/chronicle
import ./rules

pub view Gazette() {
  <section class="gazette" aria-label="Gazette" tabindex="0">
    if session.game.turns.is_empty() {
      <h2>"The Constitution"</h2>
      <rules.Summary/>
      <p class="aside">
        "You are the red Republic. Land the most fish in twelve rounds, and the atlas will say so at length."
      </p>
    } else {
      <h2>"The Daily Bilge"</h2>
      <div role="log">
        for number in reverse 0..session.game.turns.size { <News number={number}/> }
      </div>
    }
  </section>
}

view News(number: Int) {
  turn = session.game.turns.get(number) else return

  <div>
    if turn.side == :east {
      sea = turn.after()
      <p class="landing">
        "Round {number / 2 + 1}: the Republic lands {sea.haul(:west)}, "
        "the {session.opponent.short_name(:east)} {sea.haul(:east)}"
      </p>
    }
    <p class="news {turn.side.name}">
      {chronicle.report(turn, number, session.opponent)}
      " "
      <small>{chronicle.accounts(turn)}</small>
    </p>
  </div>
}
