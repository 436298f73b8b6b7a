// Chooses the line under the chart.
import ../helm
import ../session
import ../words/prompts { Prompt }

fn prompt() -> Prompt {
  if session.game.is_over() { return :last_haul }
  if session.under_way is some(move) { return :rowing(move) }
  if session.awaits_rival { return :pondering }
  if helm.proposal is some(move) { return :about(move) }
  if helm.complaint is some(why) { return why }
  if helm.boat is some(boat) { :aim(boat) } else { :pick }
}

pub view Guidance() {
  <p class="guidance" role="status">{prompt().sentence(session.game, session.opponent)}</p>
}
