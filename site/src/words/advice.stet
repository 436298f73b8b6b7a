// What the page tells a player about a move in hand, what the lookout, the Admiral and an inquiry
// report, and the whole chart in words for someone who can't see it.
import ../inquiry { Stage }
import ../rules/fleet { Move, Side }
import ../rules/game { Game }
import ../rules/lookout { Danger }
import ../rules/moves
import ../rules/rope
import ../rules/sea { Sea }
import ./nations { Opponent }

// A length of rope in leagues. It's rounded up, so one that doesn't fit never looks as if it did.
pub fn leagues(length: Int) -> Text {
  tenths = length.ceil_div(rope.league / 10)
  "{tenths / 10}.{tenths % 10}"
}

pub fn about(game: Game, opponent: Opponent, move: Move) -> Text {
  side = game.to_move()
  after = game.sea.after(side, move)
  place = move.to.name()
  refusal = game.refusal(move) else {
    ours = change(game.sea.haul(side), after.haul(side))
    theirs = change(game.sea.haul(side.other()), after.haul(side.other()))
    return "Row to {place}: your haul {ours}, and the {opponent.short_name(side.other())}’s {theirs}."
  }

  match refusal {
    :too_far => "{place} is too far. A boat rows {moves.reach} leagues at most."
    :occupied => "There’s already a vessel at {place}."
    :rope_too_short => {
      needed = leagues(after.fleet(side).rope_needed())
      "{place} would take {needed} leagues of rope, and you have {game.rope()}."
    }
    :game_over => "The last round has been played."
  }
}

fn change(before: Int, after: Int) -> Text {
  if after == before { return "stays at {after}" }
  "{if after > before { "rises" } else { "falls" }} from {before} to {after}"
}

// What the lookout tells the nation that's to move.
pub fn warning(report: Danger?, opponent: Opponent, mover: Side) -> Text {
  danger = report else return "No ground is in danger."
  (raider, wedge) = (opponent.short_name(mover.other()), danger.wedge)
  "In danger: {danger.grounds.map(point => point.name()).join(", ")}. "
    + "The {raider} could row boat {wedge.boat + 1} to {wedge.to.name()}, "
    + "and spoil {danger.fish} fish."
}

pub fn counsel(move: Move) -> Text {
  "The Admiral counsels boat {move.boat + 1} to {move.to.name()}."
}

pub fn proceedings(stage: Stage) -> Text {
  match stage {
    :sitting(inquiry) => "The inquiry is examining round {inquiry.round}…"
    :found(finding) => "The war could still have been won in round {finding.round}. "
      + "Rowing boat {finding.move.boat + 1} to {finding.move.to.name()}, "
      + "and heeding the Admiral after that, wins by {finding.west} fish to {finding.east}."
    :hopeless => "The inquiry finds that even the Admiral could not have won."
  }
}

pub fn positions(sea: Sea, opponent: Opponent) -> Text {
  fleets = Side.all.map(side => {
    fleet = sea.fleet(side)
    boats = fleet.boats.map(boat => boat.name()).join(", ")
    "The {opponent.short_name(side)} has boats at {boats}, and its buoy at {fleet.buoy.name()}."
  })

  grounds = sea.grounds.sorted_by(ground => (ground.at.x, ground.at.y))
  "{fleets.join(" ")} Fish: {grounds.map(ground => "{ground.shoal} at {ground.at.name()}").join(", ")}."
}

expect leagues(17_000_000) == "17.0" and leagues(17_000_001) == "17.1"
