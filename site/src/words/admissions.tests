fn asked(side: Side, rounds: [Round]) -> List<Consultation> {
  rounds.map(round => Consultation { side, round })
}

fn said(consulted: [Consultation], opponent: Opponent) -> List<Text> {
  admissions(consulted, opponent).map(admission => admission.sentence(opponent))
}

test "rounds are listed once each, in rising order" {
  cases: List<(List<Round>, Text)> = [
    ([11], "round 11"),
    ([12, 11, 12], "rounds 11 and 12"),
    ([12, 8, 9], "rounds 8, 9 and 12"),
    ([2, 3, 4, 5, 6, 7, 8, 9, 10, 11, 12, 2], "rounds 2, 3, 4, 5, 6, 7, 8, 9, 10, 11 and 12"),
    ([12, 1, 2, 3, 4, 5, 6, 7, 8, 9, 10, 11], "every round"),
  ]

  for (rounds, words) in cases {
    expect said(asked(:west, rounds), :duchy) == ["The Republic consulted the Admiral in {words}."]
  }
}

test "red's sentence is first, and a nation that never asked has none, nor does a rival" {
  both = asked(:east, [1, 2]) + asked(:west, [3])
  red = "The Republic consulted the Admiral in round 3."
  blue = "The Kingdom consulted the Admiral in rounds 1 and 2."
  expect said(both, :kingdom) == [red, blue]
  expect said(both[..2], :kingdom) == [blue]
  expect said([], :kingdom).is_empty()
  expect said(both, each(Opponent.duchy, Opponent.principality, Opponent.empire)) == [red]
}

test "every set of rounds can be read back from its sentence" {
  for bits in 1..4095 {
    rounds = List.filled_by(12, i => Round(i + 1)).filter(round => (bits >> (round - 1)) & 1 == 1)
    words = said(asked(:west, rounds), :duchy)[0].replace(",", "").replace(".", "").words().list()
    expect words.filter_map(word => word.to_int()) == rounds.map(round => Int(round))
  }
}
