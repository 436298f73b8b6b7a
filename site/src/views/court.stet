// The atlas's court of inquiry. The atlas is drawn afresh for each game, so a change of game stops
// the inquiry and drops its finding.
import icons { Icon }
import worker
import widgets/dialog
import ../inquiry { Inquiry, Stage, inquiry_into }
import ../rules/game { Round, round_count }
import ../session
import ../voyage { Voyage }
import ../words/advice
import ./new_game { AtlasWarning }

fn advance(inquiry: Inquiry) -> Stage {
  if await worker.run(() => inquiry.advance()) is some(stage) { return stage }

  // The worker couldn't be loaded, so this goes on between the page's frames.
  _ = await Window.next_frame()
  inquiry.advance()
}

pub view Court(voyage: Voyage) {
  var stage: Stage? = none

  live offered = inquiry_into(voyage)

  task sit {
    run while @stage is some(:sitting(_))

    claim never uses session.play
    claim never uses Storage.set

    while @stage is some(:sitting(inquiry)) { @stage = await advance(inquiry) }
  }

  opening = @offered else return

  <section class="court" aria-label="Inquiry" tabindex="-1">
    <p class="finding" role="status">
      if @stage is some(stage) { {advice.proceedings(stage)} }
    </p>
    match @stage {
      none => {
        <button on.click={@stage = :sitting(opening)}>
          <Icon name={icons.gavel}/>"Hold an inquiry"
        </button>
      }
      some(:sitting(inquiry)) => {
        <progress
          aria-label="Rounds examined"
          max={round_count}
          value={round_count - inquiry.round}
        ></progress>
      }
      some(:found(finding)) => <Return round={finding.round}/>
      some(:hopeless) => {}
    }
  </section>
}

// The dialog goes with the atlas, so agreeing can't cut short a game that has replaced it.
view Return(round: Round) {
  var is_asking = false

  <button on.click={@is_asking = true}><Icon name={icons.rewind}/>"Return to round {round}"</button>
  if @is_asking {
    <dialog.Dialog aria-label="Return to round {round}?" on.close={@is_asking = false}>
      <form on.submit={session.return_to(round)}>
        <h2>"Return to round {round}?"</h2>
        <AtlasWarning/>
        <footer>
          <button type="button" on.click={@is_asking = false}>"Cancel"</button>
          <button class="primary">"Return"</button>
        </footer>
      </form>
    </dialog.Dialog>
  }
}
