// What the atlas says of the Admiral's help.
import ../rules/fleet { Side }
import ../rules/game { Round, round_count }
import ../voyage { Consultation }
import ./nations { Opponent }

// A nation that consulted the Admiral, and when.
pub data Admission { key side: Side, rounds: List<Round> }

pub fn admissions(consulted: [Consultation], opponent: Opponent) -> List<Admission> {
  var found = List<Admission>()
  for side in Side.all {
    // A rival can't ask, but a save may have been edited by hand.
    if side == :east and opponent.rival is not none { continue }
    rounds = rounds_of(consulted, side)
    if not rounds.is_empty() { found.push(Admission { side, rounds }) }
  }

  found
}

fn rounds_of(consulted: [Consultation], side: Side) -> List<Round> {
  var rounds = List<Round>()
  for round in 1..=round_count {
    if consulted.has(Consultation { side, round }) { rounds.push(round) }
  }

  rounds
}

pub fn Admission.sentence(self, opponent: Opponent) -> Text {
  "The {opponent.short_name(@side)} consulted the Admiral in {phrase(@rounds)}."
}

fn phrase(rounds: [Round]) -> Text {
  if rounds.size == round_count { return "every round" }
  last = rounds.size - 1
  if last == 0 { return "round {rounds[0]}" }
  "rounds {rounds[..last].map(round => "{round}").join(", ")} and {rounds[last]}"
}
