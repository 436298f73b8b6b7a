import ./fleet { Fleet }
import ./grid { all_points }

test "the legal moves are all of those that aren't refused" (sea: Sea, side: Side) {
  leagues = sea.fleet(side).rope_needed() / rope.league + 2
  listed = legal_moves(sea, side, leagues)
  for boat in 0..3 {
    for to in all_points() {
      move = Move { boat, to }
      expect listed.has(move) == (refusal(sea, side, move, leagues) is none)
    }
  }
}

// The other nation's four vessels can block only four points, so five are enough.
fn has_five_destinations(fleet: Fleet, leagues: Int) -> Bool {
  var found = Set<Point>()
  for boat in 0..3 {
    for to in points_near(fleet.boats[boat]) {
      if fleet.vessels().has(to) { continue }
      if fleet.after(Move { boat, to }).rope_needed() <= leagues * rope.league { found.add(to) }
      if found.size == 5 { return true }
    }
  }

  false
}

// There's no passing, so this tries every fleet that the west can have. The east's are the same
// upside down. A turn begins with at least 16 leagues of rope, and at least one to spare.
test "a nation always has a move" {
  set_time_limit(5m)
  buoy = Fleet.starting(:west).buoy
  points = all_points().filter(point => point != buoy)
  for i, a in points {
    for j in i + 1..points.size {
      if rope.length([buoy, a, points[j]]) > 27 * rope.league { continue }
      for c in points[j + 1..] {
        fleet = Fleet { buoy, boats: [a, points[j], c] }
        leagues = max(fleet.rope_needed().ceil_div(rope.league) + 1, 16)
        if leagues <= 27 { expect has_five_destinations(fleet, leagues) }
      }
    }
  }
}
