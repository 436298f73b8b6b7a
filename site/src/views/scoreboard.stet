// The round, and each nation's fish and rope. The haul and the rope follow a move that's previewed.
import icons { Icon }
import ../helm
import ../rules/fleet { Side }
import ../rules/game { round_count }
import ../rules/rope
import ../session
import ../words/advice

pub view Scoreboard() {
  <section class="scoreboard" aria-label="Score">
    <div class="rounds">
      <h2>"Round {session.game.round()} of {round_count}"</h2>
      <div class="knots" aria-hidden="true">
        for round in 1..=round_count {
          <span
            class.done={round <= session.game.rounds.size}
            class.now={round == session.game.round()}
          ></span>
        }
      </div>
    </div>
    for side in Side.all { <Nation side={side}/> }
  </section>
}

// The lines for the haul and the rope get their height from samples of their words in style.css, so
// that aiming can't move the chart. If you change the words, change the samples too.
view Nation(side: Side) {
  live haul = helm.preview.haul(side)
  live change = @haul - session.game.sea.haul(side)
  live rope_used = helm.preview.fleet(side).rope_needed()
  live is_up = session.game.to_move() == side and not session.game.is_over()

  <article class="nation {side.name}" class.up={@is_up}>
    <h3>{session.opponent.full_name(side)}</h3>
    <p class="score">
      <Icon name={icons.fish}/>{session.game.score(side)}<span class="sr-only">" fish landed"</span>
    </p>
    <p class="haul">
      <span>
        "Next haul " <b>{@haul}</b>
        if @change > 0 { " " <span class="change">"+{@change}"</span> }
        if @change < 0 { " " <span class="change loss">"−{-@change}"</span> }
      </span>
    </p>
    <p class="rope"><span>"Rope {advice.leagues(@rope_used)} of {session.game.rope()}"</span></p>
    <div class="gauge" aria-hidden="true">
      <div style.width="{100 * @rope_used / (session.game.rope() * rope.league)}%"></div>
    </div>
  </article>
}
