// Tells what each move did, in the voice of a state newspaper. The motives are made up, but the
// figures aren't.
import ../rules/appraisal { appraise }
import ../rules/game { Turn }
import ../rules/sea { Status }
import ./nations { Opponent }

// What a move did, counted in grounds. If it did several things, the first of these is the news.
pub type Deed = wedge(spoiled: Int) | annexation(won: Int) | retreat(left: Int) | maneuver

pub fn deed_of(turn: Turn) -> Deed {
  (ours, theirs) = (Status.held(turn.side), Status.held(turn.side.other()))
  spoiled = count_changes(turn, theirs, :disputed)
  won = count_changes(turn, :open, ours)
  left = count_changes(turn, ours, :open) + count_changes(turn, :disputed, theirs)
  if spoiled > 0 { return :wedge(spoiled) }
  if won > 0 { return :annexation(won) }
  if left > 0 { :retreat(left) } else { :maneuver }
}

fn count_changes(turn: Turn, from: Status, to: Status) -> Int {
  after = turn.after()
  after.grounds.count(
    ground => turn.before.status(ground.at) == from and after.status(ground.at) == to
  )
}

const wedge_excuses: List<Text> = [
  "It claims to be lost.",
  "Ambassadors are splashed.",
  "It calls this a goodwill visit.",
  "A stern note is sent, by bottle.",
  "It blames the current.",
  "The fish decline to comment.",
  "It insists that the rope slipped.",
]

const annexation_excuses: List<Text> = [
  "It cites ancient custom.",
  "The herring are said to have voted for it.",
  "A commemorative stamp is issued.",
  "An old deed has turned up in the bait box.",
  "The anthem gains a verse.",
  "A governor is appointed, and is seasick.",
  "The natives are granted citizenship, and salted.",
]

const retreat_excuses: List<Text> = [
  "It never wanted that water anyway.",
  "A victory parade is held regardless.",
  "Schoolbooks are being corrected.",
  "This is described as advancing backward.",
  "The admiral is promoted out of the way.",
]

const maneuver_excuses: List<Text> = [
  "Medals are awarded.",
  "Analysts are baffled.",
  "The navy calls it an exercise.",
  "The cabinet wanted a different view.",
  "Lunch is taken.",
]

// `number` counts the game's turns from 0, and varies the excuse.
pub fn report(turn: Turn, number: Int, opponent: Opponent) -> Text {
  opening = "The {opponent.short_name(turn.side)} rows to {turn.move.to.name()}"
  match deed_of(turn) {
    :wedge(spoiled) =>
      "{opening}, and its wedge spoils {spoiled.with_noun("ground")}. {pick(wedge_excuses, number)}"
    :annexation(won) =>
      "{opening}, and annexes {won.with_noun("ground")}. {pick(annexation_excuses, number)}"
    :retreat(left) =>
      "{opening}, and gives up {left.with_noun("ground")}. {pick(retreat_excuses, number)}"
    :maneuver => "{opening}. {pick(maneuver_excuses, number)}"
  }
}

pub fn pick(phrases: [Text], number: Int) -> Text { phrases[number % phrases.size] }

// The mover's own sum, just after the move.
pub fn accounts(turn: Turn) -> Text {
  found = appraise(turn.after(), turn.side, 1)
  enclosed = "{found.enclosed} fish enclosed"
  if found.disputed == 0 { return "{enclosed}, and none disputed." }
  "{enclosed}, less {found.disputed} disputed, leaves {found.profit()}."
}
