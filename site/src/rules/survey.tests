test "every sea has its grounds apart, and is the same from both sides" {
  set_time_limit(3m)
  for number in 1..=last_sea { expect_fair(number) }
}

fn expect_fair(number: SeaNumber) {
  sea = chart(number)
  places = Set.of(sea.grounds.map(ground => ground.at))
  expect sea.grounds.size == 24 and places.size == 24
  for place in places {
    expect places.has(Point { x: 12 - place.x, y: 10 - place.y })
    expect not sea.is_occupied(place)
  }

  expect sea.haul(:west) == sea.haul(:east)
}

expect chart(7) == chart(7) and chart(7) != chart(8)
