// The figures in these tests come from a separate model of the rules, which shares no code with
// them.
import test_tabs { css, wait }
import ../player {
  all_but_one, color_near, guidance, open_atlas, open_helped, open_long_game, open_saved, owner,
  row, verdict_and_admissions,
}
import ../rules/endgames { eleven_rounds }

with test_tabs

test "the last move brings the atlas, and taking it back returns to the game" {
  set_time_limit(2m)
  tab = open_saved("kingdom", "{eleven_rounds} 3I9")
  expect tab.count(css(".plate")) == 0
  row(tab, "D4", "G5")
  wait(2s)
  expect tab.is_visible("The Republic of Rowboat prevails, by 198 fish to 191.")
  expect tab.count(css(".plate")) == 12

  tab.click("Take back")
  row(tab, "D4", "E3")
  wait(2s)
  expect tab.is_visible("Each nation lands 193 fish, and both declare victory.")
}

test "the last nets come in before the atlas opens, and its subtitle names the sea" {
  set_time_limit(2m)
  tab = open_long_game(23, against: "kingdom")
  row(tab, "G10", "D9")
  expect guidance(tab) == "The last nets are in. Send for the cartographer!"
  wait(2s)
  expect tab.has_text(css(".subtitle"), "Sea No. 77,")
}

test "a tie's atlas is dedicated to both nations" {
  set_time_limit(2m)
  tab = open_saved("principality", "{endgames.on_sea_64} 3J1", sea: 64)
  expect tab.texts(css(".verdict, .dedication")) == [
    "Each nation lands 281 fish, and both declare victory.",
    "Dedicated equally to both Powers, each of which has asked to be named first.",
  ]
}

test "each plate has its own round's hauls, title and borders" {
  set_time_limit(2m)
  tab = open_atlas()
  expect tab.texts(css(".hauls .west"))
    == [3, 8, 14, 16, 19, 24, 24, 17, 17, 15, 18, 23].map(fish => "Republic {fish} fish")
  expect tab.texts(css(".hauls .east"))
    == [3, 8, 14, 16, 21, 25, 20, 20, 17, 14, 17, 16].map(fish => "Duchy {fish} fish")

  // In round 8 the Republic only shuffles a boat, while the Duchy's goes to G3.
  expect tab.texts(css(".plate h3"))[7] == "Plate VIII The Outrage at G3"
  expect tab.texts(css(".plate p:not(.hauls)"))[7]
    == "Wherein the Duchy, to the wonder of the gulls, casts into dispute 3 grounds of the Republic."

  // The water between G4 and H5 changes hands in that round, and the water by I8 doesn't.
  colors = [7, 8].map(number => {
    plate = css(".plate:nth-child({number}) canvas")
    ["G4", "I8"].map(name => owner(color_near(tab, name, 30.0, 30.0, target: plate)))
  })

  expect colors[0] == ["west", "east"] and colors[1] == ["disputed", "east"]
}

test "the large map plays through the rounds, and then follows the slider" {
  set_time_limit(2m)
  tab = open_atlas()
  expect tab.is_visible("The Founding")
  wait(7s)
  expect tab.is_visible("Round 12")

  // The Republic's waters reach the square by E3 only after the first round.
  map = css(".frontispiece canvas")
  claimed = color_near(tab, "E3", 30.0, 30.0, target: map)
  tab.type("Round to show", "1")
  wait(2s)
  expect tab.is_visible("Round 1")
  expect color_near(tab, "E3", 30.0, 30.0, target: map).g > claimed.g + 60
}

test "with reduced motion, the large map goes straight to the last round" {
  set_time_limit(2m)
  tab = open_long_game(24)
  tab.set_reduced_motion(true)
  tab.reload()
  wait(1s)
  expect tab.texts(css(".frontispiece figcaption span")) == ["Round 12"]
}

test "the atlas fits a phone, and a new game can be started from it" {
  set_time_limit(2m)
  tab = open_atlas()
  tab.resize(360, 740)
  expect not tab.overflows_horizontally(css("html"))
  expect tab.bounding_boxes(css(".ledger tbody td")).all(cell => cell.x + cell.width <= 360.0)
  tab.click("New game")
  tab.click("Launch")
  expect tab.is_visible("Round 1 of 12")
}

test "the table has each round's hauls, disputes and areas" {
  set_time_limit(2m)
  tab = open_atlas()
  expect tab.count(css(".ledger tbody tr")) == 12
  cells = tab.texts(css(".ledger tbody td"))
  expect cells[24..30] == ["5", "19", "21", "3", "18.0", "17.5"]
  expect cells[66..] == ["12", "23", "16", "7", "35.0", "25.0"]
}

test "two clicks on a heading sort the table by that column, with the most first" {
  set_time_limit(2m)
  tab = open_long_game(24)
  for _ in 0..2 { tab.click("Fish in dispute") }
  expect tab.texts(css(".ledger tbody td:first-child"))[..4] == ["12", "10", "11", "9"]
}

test "the longest sentences about the Admiral fit a phone, under the verdict" {
  set_time_limit(2m)
  tab = open_helped(all_but_one, all_but_one)
  tab.resize(320, 640)
  rounds = "consulted the Admiral in rounds 2, 3, 4, 5, 6, 7, 8, 9, 10, 11 and 12."
  expect verdict_and_admissions(tab)[1..] == ["The Republic {rounds}", "The Kingdom {rounds}"]
  expect not tab.overflows_horizontally(css("html"))
  boxes = tab.bounding_boxes(css(".verdict, .admission"))
  for i in 1..3 {
    expect boxes[i].y >= boxes[i - 1].y + boxes[i - 1].height
    expect boxes[i].x >= 0.0 and boxes[i].x + boxes[i].width <= 320.0
  }
}

test "the rival's last reply brings the atlas too" {
  set_time_limit(2m)
  tab = open_saved("empire", eleven_rounds)

  // The scores are level, and this move throws away most of the Republic's grounds.
  row(tab, "A3", "D5")
  wait(5s)
  expect tab.texts(css(".verdict"))[0].starts_with("The Empire of Skiff prevails")
  expect tab.has_text(css(".dedication"), "The Republic is included for scale.")
}
