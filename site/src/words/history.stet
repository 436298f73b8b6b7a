// The words of the atlas.
import ../rules/fleet { Side }
import ../rules/game { Game, Turn }
import ../rules/sea { Sea }
import ./chronicle { Deed, deed_of, pick }
import ./nations { Opponent }

const numerals: List<Text> = [
  "I", "II", "III", "IV", "V", "VI", "VII", "VIII", "IX", "X", "XI", "XII",
]

// One round. `before` is the sea as the round began, and `sea` is as the nets came in.
pub data Plate { key numeral: Text, title: Text, caption: Text, before: Sea, sea: Sea }

pub fn plates(game: Game, opponent: Opponent) -> List<Plate> {
  claim result.size == game.turns.size / 2
  claim every i, plate in result {
    plate.numeral == numerals[i]
      and plate.before == game.turns[2 * i].before
      and plate.sea == game.rounds[i]
  }

  var found = List<Plate>()
  for round, sea in game.rounds {
    (west, east) = (game.turns[2 * round], game.turns[2 * round + 1])
    famous = if fame(deed_of(east)) > fame(deed_of(west)) { east } else { west }
    found.push(Plate {
      numeral: numerals[round],
      title: title(famous, round),
      caption: caption(famous, round, opponent),
      before: west.before,
      sea,
    })
  }

  found
}

// A plate is named for the more memorable of its two moves.
fn fame(deed: Deed) -> (Int, Int) {
  match deed {
    :wedge(spoiled) => (3, spoiled)
    :annexation(won) => (2, won)
    :retreat(left) => (1, left)
    :maneuver => (0, 0)
  }
}

fn title(turn: Turn, round: Int) -> Text {
  names: List<Text> = match deed_of(turn) {
    :wedge(_) => [
      "Outrage at", "Wedge of", "Incident at", "Great Insult of", "Crisis of", "Perfidy of",
      "Unpleasantness at",
    ]
    :annexation(_) => [
      "Discovery of", "Annexation of", "Liberation of", "Conquest of", "Settlement of",
    ]
    :retreat(_) => ["Glorious Retreat to", "Concession of", "Dignified Exit to"]
    :maneuver => ["Regatta of", "Congress of", "Long Pause at"]
  }

  "The {pick(names, round)} {turn.move.to.name()}"
}

fn caption(turn: Turn, round: Int, opponent: Opponent) -> Text {
  (actor, other) = (opponent.short_name(turn.side), opponent.short_name(turn.side.other()))
  deed = match deed_of(turn) {
    :wedge(spoiled) => "casts into dispute {spoiled.with_noun("ground")} of the {other}"
    :annexation(won) => "confers its protection upon {won.with_noun("ground")}"
    :retreat(left) => "finds that it can do without {left.with_noun("ground")}"
    :maneuver => "moves a boat"
  }

  manner = pick(manners, round)
  "Wherein the {actor}, {manner}, {deed}."
}

const manners: List<Text> = [
  "guided by Destiny",
  "at the urging of nobody",
  "with all due ceremony",
  "after a heavy luncheon",
  "for the good of all mankind",
  "against the advice of its oars",
  "in a light drizzle",
  "to the wonder of the gulls",
  "more in sorrow than in anger",
  "by ancient right, newly found",
  "while bailing",
  "with one eye on posterity",
]

pub fn verdict(game: Game, opponent: Opponent) -> Text {
  claim every side: Side {
    (won, lost) = (game.score(side), game.score(side.other()))
    won <= lost or result == "The {opponent.full_name(side)} prevails, by {won} fish to {lost}."
  }

  claim game.score(:west) != game.score(:east)
    or result == "Each nation lands {game.score(:east)} fish, and both declare victory."

  winner = game.leader()
    else return "Each nation lands {game.score(:west)} fish, and both declare victory."

  "The {opponent.full_name(winner)} prevails, by {game.score(winner)} fish to {game.score(winner.other())}."
}

// History is written by the winners.
pub fn dedication(game: Game, opponent: Opponent) -> Text {
  winner: Side = game.leader()
    else return "Dedicated equally to both Powers, each of which has asked to be named first."

  "Most humbly dedicated to the Serene and Unsinkable {opponent.short_name(winner)}, Terror of the "
    + "Herring. The {opponent.short_name(winner.other())} is included for scale."
}
