import codec
import sha256

test "every sea has its grounds apart, and is the same from both sides" {
  set_time_limit(3m)
  for number in 1..=last_sea { expect_fair(number) }
}

fn expect_fair(number: SeaNumber) {
  sea = chart(number)
  places = Set.of(sea.grounds.map(ground => ground.at))
  expect sea.grounds.size == 24 and places.size == 24
  for place in places {
    expect places.has(Point { x: 12 - place.x, y: 10 - place.y })
    expect not sea.is_occupied(place)
  }

  expect sea.haul(:west) == sea.haul(:east)
}

expect chart(7) == chart(7) and chart(7) != chart(8)

fn layout(number: SeaNumber) -> Text {
  places = chart(number).grounds.map(ground => ground.at).sorted_by(at => (at.x, at.y))
  places.map(at => at.name()).join(" ")
}

// A saved game is only a sea's number and its moves. If these tests fail, then games that people
// have saved would replay differently, so undo the change, or save the new seas under other
// numbers.
test layout {
  2    => "B2 B6 C3 D5 D9 E2 E4 E8 E10 F5 F7 G3 G9 H5 H7 I2 I4 I8 I10 J3 J7 K9 L6 L10"
  42   => "C2 C7 C10 D3 D8 E6 E9 F2 F4 F8 F10 G5 G7 H2 H4 H8 H10 I3 I6 J4 J9 K2 K5 K10"
  9999 => "B9 C2 C7 C10 D4 D9 E2 E7 E10 F3 G2 G4 G8 G10 H9 I2 I5 I10 J3 J8 K2 K5 K10 L3"
}

test "all 9,999 seas keep the layouts that games have been saved on" {
  set_time_limit(3m)
  var fingerprint = sha256.Sha256()
  for number in 1..=9999 { fingerprint.add("{layout(number)}\n") }
  expect codec.hex(fingerprint.digest())
    == "ab74eab357cce8f195c002ce23c8f4fa03f15a0af5060f6fbe31d57146618a5e"
}

test "every sea starts each vessel where saved moves expect it" (number: SeaNumber) {
  sea = chart(number)
  expect sea.west.vessels().map(at => at.name()) == ["D6", "C4", "A6", "C8"]
  expect sea.east.vessels().map(at => at.name()) == ["J6", "K8", "M6", "K4"]
}
