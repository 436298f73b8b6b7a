// The things that can be done from anywhere on the page, by a button or by a key.
import widgets/shortcuts { Command }
import ./admiral
import ./helm
import ./rules/fleet { Boat }
import ./session
import ./watch

pub type Order = pick(Boat) | lookout | counsel | take_back | new_game | help

pub type Dialog = new_game | help

pub var open_dialog: Dialog? = none

pub const all: List<Command<Order>> = [
  Command { id: :pick(0), label: "Pick boat 1", keys: "1" },
  Command { id: :pick(1), label: "Pick boat 2", keys: "2" },
  Command { id: :pick(2), label: "Pick boat 3", keys: "3" },
  Command { id: :lookout, label: "Lookout on or off", keys: "l" },
  Command { id: :counsel, label: "Ask the Admiral", keys: "h" },
  Command { id: :take_back, label: "Take back a move", keys: "u" },
  Command { id: :new_game, label: "Start a new game", keys: "n" },
  Command { id: :help, label: "Read the rules", keys: "?" },
]

pub fn run(order: Order) {
  match order {
    :pick(boat) => {
      helm.select(boat)
      Window.focus("chart")
    }
    :lookout => watch.toggle()
    :counsel => {
      admiral.ask()

      // Enter then rows, and doesn't press the button again.
      if session.awaits_player { Window.focus("chart") }
    }
    :take_back => session.take_back()
    :new_game => @open_dialog = :new_game
    :help => @open_dialog = :help
  }
}

pub fn close_dialog() { @open_dialog = none }
