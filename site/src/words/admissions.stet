// What the atlas says of the Admiral's help.
import ../rules/fleet { Side }
import ../rules/game { Round, round_count }
import ../voyage { Consultation }
import ./nations { Opponent }

// A nation that consulted the Admiral, and when.
pub data Admission { key side: Side, rounds: List<Round> }

// These are just the rounds in which this nation asked, in rising order.
spec fn is_record_of(side: Side, consulted: [Consultation], rounds: [Round]) -> Bool {
  (every round: Round {
    rounds.has(round) == consulted.has(Consultation { side, round })
  }) and every i in 1..rounds.size { rounds[i - 1] < rounds[i] }
}

pub fn admissions(consulted: [Consultation], opponent: Opponent) -> List<Admission> {
  // It never names a round in which that nation didn't ask, and never names a rival.
  claim every admission in result {
    (admission.side == :west or opponent == :kingdom)
      and not admission.rounds.is_empty()
      and is_record_of(admission.side, consulted, admission.rounds)
  }

  // Every person who asked is named once, and red is first.
  claim every asked in consulted {
    (asked.side == :east and opponent != :kingdom) or result.any(found => found.side == asked.side)
  }

  claim result.size <= 1
    or (result.size == 2 and result[0].side == :west and result[1].side == :east)

  var found = List<Admission>()
  for side in Side.all {
    // A rival can't ask, but a save may have been edited by hand.
    if not opponent.is_person(side) { continue }
    rounds = rounds_of(consulted, side)
    if not rounds.is_empty() { found.push(Admission { side, rounds }) }
  }

  found
}

fn rounds_of(consulted: [Consultation], side: Side) -> List<Round> {
  claim is_record_of(side, consulted, result)

  var rounds = List<Round>()
  for round in 1..=round_count {
    if consulted.has(Consultation { side, round }) { rounds.push(round) }
  }

  rounds
}

pub fn Admission.sentence(self, opponent: Opponent) -> Text {
  "The {opponent.short_name(@side)} consulted the Admiral in {phrase(@rounds)}."
}

fn phrase(rounds: [Round]) -> Text {
  if rounds.size == round_count { return "every round" }
  last = rounds.size - 1
  if last == 0 { return "round {rounds[0]}" }
  "rounds {rounds[..last].map(round => "{round}").join(", ")} and {rounds[last]}"
}
