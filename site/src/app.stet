import json
import widgets/shortcuts
import ./commands
import ./helm
import ./rules/game { Game }
import ./session
import ./views/admiralty { Admiralty }
import ./views/atlas { Atlas }
import ./views/chart { Chart }
import ./views/controls { Controls }
import ./views/gazette { Gazette }
import ./views/new_game { NewGame }
import ./views/rules
import ./views/scoreboard { Scoreboard }
import ./views/unshrinking { Unshrinking }
import ./voyage { Voyage }
import ./watch

// A move is only made by a player at the helm, once the rules have allowed it, or by the rival's
// task, with what `ponder` chose. That function claims that it's the rival's best.
claim never uses session.play except [helm.confirm, session.take_rivals_turn]

claim before session.play(move) {
  Game.refusal(move: move) returned none or session.ponder returned move
}

// Every save of the game goes through the one function that minds other tabs, and only `play` adds
// a move. `toggle` claims that it leaves the game's key alone.
claim never uses Storage.set except [session.save, watch.toggle]

claim never uses session.save except [
  session.play,
  session.take_back,
  session.record_consultation,
  session.return_to,
  session.start,
]

// Outside the views, only the rival's task saves. So no task can change the game after asking.
claim never uses session.save except [Page, session.take_rivals_turn]

// Only asking the Admiral adds to the record. Any other save keeps it, or is of a new game.
claim before session.save(next) {
  Voyage.with_consultation returned next
    or Voyage.with_move returned next
    or Voyage.taken_back returned next
    or Voyage.back_to returned next
    or (next.moves.is_empty() and next.consulted.is_empty())
}

claim never uses Voyage.with_consultation except [session.record_consultation]
claim never uses session.record_consultation except [helm.ask_admiral]
claim never uses helm.ask_admiral except [commands.run]

view Page() {
  var listener = shortcuts.Listener()

  // A key that's held acts once, since a move that's taken back is gone for good.
  fn obey(event: KeyEvent) {
    if @listener.press(event, commands.all) is some(order) and not event.repeat {
      commands.run(order)
    }
  }

  <div class="page light" on.keydown={obey(event)}>
    if session.has_lost_game {
      <p class="lost-game" role="alert">
        "Your saved game couldn't be read, so this is a new one."
      </p>
    }
    if session.shows_atlas {
      <div class="binding">
        <Atlas key={json.encode(session.voyage)} game={session.game} opponent={session.opponent}/>
      </div>
    } else {
      <Unshrinking><Playing/></Unshrinking>
    }
    if commands.open_dialog == :new_game { <NewGame on.close={commands.close_dialog()}/> }
    if commands.open_dialog == :help { <rules.Help on.close={commands.close_dialog()}/> }
  </div>
}

view Playing() {
  <main class="game">
    <header class="masthead">
      <h1><small>"The Republic of "</small>"Rowboat"</h1>
      <p>"Three boats, one buoy, no sense of proportion."</p>
    </header>
    <Scoreboard/>
    <div class="sea">
      <Chart/>
      <p class="guidance" role="status">{helm.guidance()}</p>
    </div>
    <Admiralty/>
    <Gazette/>
    <Controls/>
  </main>
}
