import ./helpers { at, fleet_at, ground_at }

// Two rectangles, which overlap in columns E to G of rows 3 to 5.
fn overlapping() -> Sea {
  Sea {
    west: fleet_at("A1", "G1", "G5", "A5"),
    east: fleet_at("K7", "E7", "E3", "K3"),
    grounds: [
      ground_at("B2", shoal: 3),
      ground_at("C5", shoal: 2),
      ground_at("F4", shoal: 3),
      ground_at("J7"),
      ground_at("M9", shoal: 2),
    ],
  }
}

test "a nation lands the grounds that it alone encloses" {
  sea = overlapping()
  expect (sea.haul(:west), sea.haul(:east)) == (5, 1)
  expect (sea.fish(:disputed), sea.fish(:open)) == (3, 2)
}

test "a ground on a border is claimed, whichever nation's border it is" {
  sea = overlapping()
  expect sea.status(at("C5")) == :held(:west) and sea.status(at("J7")) == :held(:east)
  expect sea.status(at(each("G4", "E4", "G3", "E5"))) == :disputed
}

test "a wedge with no width still spoils the grounds that it lies on" {
  sea = Sea { ..overlapping(), east: fleet_at("K2", "J2", "H2", "B2") }
  expect sea.haul(:west) == 5 and sea.fish(:disputed) == 3
}

test "shoals grow in peace, up to three, and shrink to one anywhere else" {
  expect overlapping().next_season().grounds.map(ground => ground.shoal) == [3, 3, 1, 2, 1]
}
