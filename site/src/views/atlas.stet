// What the page shows once the last round has been played.
import browser
import icons { Icon }
import widgets/toasts
import ../commands
import ../paint/ink
import ../paint/plates
import ../paint/poster
import ../rules/fleet { Side }
import ../rules/game { Game }
import ../voyage { Voyage }
import ../words/admissions { admissions }
import ../words/history { Plate }
import ../words/nations { Opponent }
import ./court { Court }
import ./frontispiece { Frontispiece }
import ./ledger { Ledger }

pub view Atlas(voyage: Voyage) {
  live game = voyage.game()

  opponent = voyage.opponent

  <main class="atlas">
    <div class="opening">
      <TitlePage voyage={voyage} game={@game}/>
      <Frontispiece game={@game}/>
    </div>
    <h2 class="part">"The Twelve Ages"</h2>
    <div class="plates">
      for plate in history.plates(@game, opponent) {
        <PlateView plate={plate} opponent={opponent}/>
      }
    </div>
    <h2 class="part">"A Table of the Fisheries"</h2>
    <Ledger game={@game} opponent={opponent}/>
    <toasts.ToastList/>
  </main>
}

fn save_poster(voyage: Voyage, game: Game) {
  if poster.draw(game, voyage.opponent, voyage.consulted) is some(canvas)
      and await canvas.blob("image/png") is some(picture) {
    Files.download(File([picture], "rowboat-atlas.png", type: "image/png"))
  } else {
    toasts.show("This browser couldn’t make the picture.", kind: :error)
  }
}

view TitlePage(voyage: Voyage, game: Game) {
  opponent = voyage.opponent

  <header class="title-page">
    <h1 tabindex="-1" autofocus>
      <small>"A New and Accurate "</small>"Atlas"<small>" of the Known Waters"</small>
    </h1>
    <p class="subtitle">
      "Shewing the Borders, Wedges and Pretensions of two Great Powers upon Sea No. "
      "{voyage.sea}, corrected from the best Authorities"
    </p>
    <p class="verdict">{history.verdict(game, opponent)}</p>
    for admission in admissions(voyage.consulted, opponent) {
      <p class="admission">{admission.sentence(opponent)}</p>
    }
    <p class="dedication">{history.dedication(game, opponent)}</p>
    <Court voyage={voyage}/>
    <div class="actions">
      <button class="primary" on.click={commands.run(:new_game)}>
        <Icon name={icons.flag}/>"New game"
      </button>
      <button on.click={await save_poster(voyage, game)}>
        <Icon name={icons.download}/>"Save as a picture"
      </button>
      <button on.click={commands.run(:take_back)}><Icon name={icons.undo_2}/>"Take back"</button>
    </div>
  </header>
}

view PlateView(plate: Plate, opponent: Opponent) {
  fn paint(canvas: HTMLCanvasElement) {
    if ink.fitted_pen(canvas) is some(pen) { plates.paint_round(pen, plate.before, plate.sea) }
  }

  <figure class="plate">
    <canvas
      role="img"
      aria-label="The borders in plate {plate.numeral}"
      on.mount={ResizeObserver(_ => paint(element)).observe(element)}
    ></canvas>
    <figcaption>
      <h3><small>"Plate {plate.numeral} "</small>{plate.title}</h3>
      <p>{plate.caption}</p>
      <p class="hauls">
        for side in Side.all {
          <b class={side.name}>"{opponent.short_name(side)} {plate.sea.haul(side)} fish"</b>
        }
      </p>
    </figcaption>
  </figure>
}
