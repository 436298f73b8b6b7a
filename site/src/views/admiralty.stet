// The help that a player can call on during a game.
import icons { Icon }
import ../admiral
import ../commands
import ../session
import ../watch
import ../words/advice

pub view Admiralty() {
  <section class="admiralty" aria-label="The Admiralty">
    <div class="buttons">
      <button aria-pressed={watch.is_posted} on.click={commands.run(:lookout)}>
        <Icon name={if watch.is_posted { icons.eye } else { icons.eye_off }}/>"Lookout"
      </button>
      <button disabled={not session.awaits_player} on.click={commands.run(:counsel)}>
        <Icon name={icons.star}/>"Ask the Admiral"
      </button>
    </div>
    <p class="counsel" role="status">
      if admiral.counsel is some(move) { <b>{advice.counsel(move)}</b> }
    </p>
    <p class="lookout" class.posted={watch.is_posted} role="status">
      if watch.is_reporting {
        {advice.warning(watch.danger, session.opponent, session.game.to_move())}
      }
    </p>
  </section>
}
