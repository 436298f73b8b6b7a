import ../rules/fleet { Fleet }

test "on the grid, a moving border is the one that the rules give" (fleet: Fleet) {
  if Set.of(fleet.vessels()).size < 4 { return }
  drawn = taut(fleet.vessels().map(spot_of))
  border = fleet.border().map(spot_of)
  expect drawn.size == border.size and border.all(corner => drawn.has(corner))
}
