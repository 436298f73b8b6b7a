import json
import widgets/shortcuts
import ./admiral
import ./commands
import ./helm
import ./opposition
import ./rules/game { Game }
import ./saving
import ./session
import ./views/admiralty { Admiralty }
import ./views/atlas { Atlas }
import ./views/chart { Chart }
import ./views/controls { Controls }
import ./views/gazette { Gazette }
import ./views/guidance { Guidance }
import ./views/new_game { NewGame }
import ./views/rules
import ./views/scoreboard { Scoreboard }
import ./views/unshrinking { Unshrinking }
import ./voyage { Voyage }
import ./watch

// A move is only made by a player at the helm, once the rules have allowed it, or by the rival's
// task, with what `ponder` chose. That function claims that it's the rival's best.
claim never uses session.play except [helm.confirm, opposition.take_rivals_turn]

claim before session.play(move) {
  Game.refusal(move: move) returned none or opposition.ponder returned move
}

// Every save of the game goes through the one function that minds other tabs. `toggle` claims that
// it leaves the game's key alone.
claim never uses Storage.set except [saving.save, watch.toggle]

// The game is saved for just five reasons: a move, a take-back, asking, returning to a round or a
// launch.
claim never uses saving.save except [
  session.play,
  session.take_back,
  session.record_consultation,
  session.return_to,
  session.start,
]

// Only the views and the rival's task can set off any of those five. So no other task can change
// the game after asking.
claim never uses saving.save except [Page, opposition.take_rivals_turn]

// What's saved is the answer of one of Voyage's four rules for changing a game, or a new game.
claim before saving.save(next) {
  Voyage.with_consultation returned next
    or Voyage.with_move returned next
    or Voyage.taken_back returned next
    or Voyage.back_to returned next
    or (next.moves.is_empty() and next.consulted.is_empty())
}

// Of those rules, only `with_move` adds a move, and only `play` uses it.
claim never uses Voyage.with_move except [session.play]

// Only `with_consultation` adds to the record, and only asking the Admiral uses it.
claim never uses Voyage.with_consultation except [session.record_consultation]
claim never uses session.record_consultation except [admiral.ask]
claim never uses admiral.ask except [commands.run]

view Page() {
  var listener = shortcuts.Listener()

  // A key that's held acts once, since a move that's taken back is gone for good.
  fn obey(event: KeyEvent) {
    if @listener.press(event, commands.all) is some(order) and not event.repeat {
      commands.run(order)
    }
  }

  <div class="page light" on.keydown={obey(event)}>
    if saving.has_lost_game {
      <p class="lost-game" role="alert">
        "Your saved game couldn't be read, so this is a new one."
      </p>
    }
    if session.shows_atlas {
      <div class="binding">
        <Atlas key={json.encode(session.voyage)} voyage={session.voyage}/>
      </div>
    } else {
      <Unshrinking><Playing/></Unshrinking>
    }
    if commands.open_dialog == :new_game { <NewGame on.close={commands.close_dialog()}/> }
    if commands.open_dialog == :help { <rules.Help on.close={commands.close_dialog()}/> }
  </div>
}

view Playing() {
  <main class="game">
    <header class="masthead">
      <h1><small>"The Republic of "</small>"Rowboat"</h1>
      <p>"Three boats, one buoy, no sense of proportion."</p>
    </header>
    <Scoreboard/>
    <div class="sea">
      <Chart/>
      <Guidance/>
    </div>
    <Admiralty/>
    <Gazette/>
    <Controls/>
  </main>
}
