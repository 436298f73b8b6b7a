// The figures in these tests come from a separate model of the rules, which shares no code with
// them.
import json
import test_tabs { BrowserTab, TestColor, TestFile, becomes_true, css, wait }
import ../player {
  color_near, guidance, open_long_game, open_saved, owner, row, saved_game, verdict_and_admissions,
}
import ../rules/endgames { eleven_rounds, twelve_rounds }
import ../rules/game { Round }
import ../voyage { Consultation, Voyage }
import ./png { Picture }

with test_tabs

fn open_atlas() -> BrowserTab { open_saved("duchy", twelve_rounds) }

test "the last move brings the atlas, and taking it back returns to the game" {
  set_time_limit(2m)
  tab = open_saved("kingdom", "{eleven_rounds} 3I9")
  expect tab.count(css(".plate")) == 0
  row(tab, "D4", "G5")
  wait(2s)
  expect tab.is_visible("The Republic of Rowboat prevails, by 198 fish to 191.")
  expect tab.count(css(".plate")) == 12

  tab.click("Take back")
  row(tab, "D4", "E3")
  wait(2s)
  expect tab.is_visible("Each nation lands 193 fish, and both declare victory.")
}

test "the last nets come in before the atlas opens, and its subtitle names the sea" {
  set_time_limit(2m)
  tab = open_long_game(23, against: "kingdom")
  row(tab, "G10", "D9")
  expect guidance(tab) == "The last nets are in. Send for the cartographer!"
  wait(2s)
  expect tab.has_text(css(".subtitle"), "Sea No. 77,")
}

test "a tie's atlas is dedicated to both nations" {
  set_time_limit(2m)
  tab = open_saved("principality", "{endgames.on_sea_64} 3J1", sea: 64)
  expect tab.texts(css(".verdict, .dedication")) == [
    "Each nation lands 281 fish, and both declare victory.",
    "Dedicated equally to both Powers, each of which has asked to be named first.",
  ]
}

test "each plate has its own round's hauls, title and borders" {
  set_time_limit(2m)
  tab = open_atlas()
  expect tab.texts(css(".hauls .west"))
    == [3, 8, 14, 16, 19, 24, 24, 17, 17, 15, 18, 23].map(fish => "Republic {fish} fish")
  expect tab.texts(css(".hauls .east"))
    == [3, 8, 14, 16, 21, 25, 20, 20, 17, 14, 17, 16].map(fish => "Duchy {fish} fish")

  // In round 8 the Republic only shuffles a boat, while the Duchy's goes to G3.
  expect tab.texts(css(".plate h3"))[7] == "Plate VIII The Outrage at G3"
  expect tab.texts(css(".plate p:not(.hauls)"))[7]
    == "Wherein the Duchy, to the wonder of the gulls, casts into dispute 3 grounds of the Republic."

  // The water between G4 and H5 changes hands in that round, and the water by I8 doesn't.
  colors = [7, 8].map(number => {
    plate = css(".plate:nth-child({number}) canvas")
    ["G4", "I8"].map(name => owner(color_near(tab, name, 30.0, 30.0, target: plate)))
  })

  expect colors[0] == ["west", "east"] and colors[1] == ["disputed", "east"]
}

test "the large map plays through the rounds, and then follows the slider" {
  set_time_limit(2m)
  tab = open_atlas()
  expect tab.is_visible("The Founding")
  wait(7s)
  expect tab.is_visible("Round 12")

  // The Republic's waters reach the square by E3 only after the first round.
  map = css(".frontispiece canvas")
  claimed = color_near(tab, "E3", 30.0, 30.0, target: map)
  tab.type("Round to show", "1")
  wait(2s)
  expect tab.is_visible("Round 1")
  expect color_near(tab, "E3", 30.0, 30.0, target: map).g > claimed.g + 60
}

test "with reduced motion, the large map goes straight to the last round" {
  set_time_limit(2m)
  tab = open_long_game(24)
  tab.set_reduced_motion(true)
  tab.reload()
  wait(1s)
  expect tab.texts(css(".frontispiece figcaption span")) == ["Round 12"]
}

test "the atlas fits a phone, and a new game can be started from it" {
  set_time_limit(2m)
  tab = open_atlas()
  tab.resize(360, 740)
  expect not tab.overflows_horizontally(css("html"))
  expect tab.bounding_boxes(css(".ledger tbody td")).all(cell => cell.x + cell.width <= 360.0)
  tab.click("New game")
  tab.click("Launch")
  expect tab.is_visible("Round 1 of 12")
}

test "the table has each round's hauls, disputes and areas" {
  set_time_limit(2m)
  tab = open_atlas()
  expect tab.count(css(".ledger tbody tr")) == 12
  cells = tab.texts(css(".ledger tbody td"))
  expect cells[24..30] == ["5", "19", "21", "3", "18.0", "17.5"]
  expect cells[66..] == ["12", "23", "16", "7", "35.0", "25.0"]
}

test "two clicks on a heading sort the table by that column, with the most first" {
  set_time_limit(2m)
  tab = open_long_game(24)
  for _ in 0..2 { tab.click("Fish in dispute") }
  expect tab.texts(css(".ledger tbody td:first-child"))[..4] == ["12", "10", "11", "9"]
}

// The list of downloads has those of earlier tabs too.
fn save_picture(tab: BrowserTab) -> TestFile {
  earlier = tab.downloads().size
  tab.click("Save as a picture")
  expect becomes_true(10s, () => tab.downloads().size == earlier + 1)
  tab.downloads()[earlier]
}

test "the atlas can be saved as a picture" {
  set_time_limit(2m)
  file = save_picture(open_atlas())
  expect file.name == "rowboat-atlas.png" and file.body[1..].starts_with("PNG")
  expect (file.body.be32(16), file.body.be32(20)) == (some(2146), some(2433))
}

// Finds the red boats and then the blue ones on one map of the picture, by looking for a hull at
// every point of the grid. The map's top left corner is at (left, top).
fn boats_on(picture: Picture, left: F64, top: F64, scale: F64) -> Text {
  red = TestColor { r: 190, g: 52, b: 36, a: 255 }
  blue = TestColor { r: 38, g: 62, b: 150, a: 255 }
  fleets = [(red, 1), (blue, -1)].map(((paint, heading)) => {
    var found = List<Text>()
    for column in 0..13 {
      for line in 0..11 {
        is_hull = [(18 * heading, 1), (-heading, 8)].all(((dx, dy)) => {
          x = left + scale * F64(70 + 60 * column + dx)
          y = top + scale * F64(70 + 60 * line + dy)
          picture.color_at(
            x.to_int() else panic("not a number"),
            y.to_int() else panic("not a number"),
          ) == paint
        })

        if is_hull { found.push("{Char(u8(65 + column))}{line + 1}") }
      }
    }

    found.join(" ")
  })

  fleets.join(" / ")
}

test "the picture has the twelve rounds in order, and the last borders on its large map" {
  set_time_limit(3m)
  picture = Picture(save_picture(open_atlas()).body, 2433)
  plates = List.filled_by(
    12,
    i => boats_on(picture, 80.0 + 501.6 * F64(i % 4), 850.0 + 504.4 * F64(i / 4), 0.56),
  )
  expect plates == [
    "A6 C8 E2 / I10 K4 M6",
    "A6 E2 F6 / H6 I10 M6",
    "A4 E2 F6 / H6 I10 M8",
    "A4 E2 I6 / F6 I10 M8",
    "A4 E2 J4 / E5 I10 M8",
    "A4 G1 J4 / E5 I10 M9",
    "A4 G1 I7 / E5 G11 M9",
    "A3 G1 I7 / G3 G11 M9",
    "A3 G1 G9 / E5 G11 M9",
    "A3 G1 J8 / D4 G11 M9",
    "A3 I1 J8 / D4 E11 M9",
    "A3 I1 I9 / E11 G5 M9",
  ]
  expect boats_on(picture, 1216.4, 70.0, 1.0) == "A3 I1 I9 / E11 G5 M9"
}

// The dark pixels of the line on which the picture names the winner.
fn verdict_ink(opponent: Str, last_round: Str) -> List<(Int, Int)> {
  tab = open_saved(opponent, "{eleven_rounds} {last_round}")
  picture = Picture(save_picture(tab).body, 650)
  tab.close()
  var dark = List<(Int, Int)>()
  for y in 590..650 {
    for x in 60..1200 {
      if picture.color_at(x, y).r < 128 { dark.push((x, y)) }
    }
  }

  dark
}

// A test can't read letters, whose shapes depend on the machine's fonts. But the verdict names only
// the winner, so it changes with the opponent's name just when the east has won.
test "the picture names the nation that won" {
  set_time_limit(3m)
  (last_round, has_east_won) = each(("3I9 3G5", false), ("2D5 3G5", true))
  against_duchy = verdict_ink("duchy", last_round)
  expect against_duchy.size > 1000
  expect (verdict_ink("empire", last_round) != against_duchy) == has_east_won
}

// The atlas of a game between friends, who asked the Admiral in these rounds.
fn open_helped(red: [Round], blue: [Round]) -> BrowserTab {
  tab = open_saved("kingdom", twelve_rounds)
  consulted = red.map(round => Consultation { side: :west, round })
    + blue.map(round => Consultation { side: :east, round })
  tab.store(:local, "voyage", json.encode(Voyage { ..saved_game(tab), consulted }))
  tab
}

// These rounds make the longest sentence.
const all_but_one: List<Round> = [2, 3, 4, 5, 6, 7, 8, 9, 10, 11, 12]

// The width of the ink on each of the two lines under the picture's verdict, which has to keep
// clear of the frame and the large map.
fn admission_widths(red: [Round], blue: [Round]) -> List<Int> {
  tab = open_helped(red, blue)
  picture = Picture(save_picture(tab).body, 750)
  tab.close()
  var widths = List<Int>()
  for top in [665, 705] {
    var inked = List<Int>()
    for x in 40..1210 {
      for y in top..top + 40 {
        if picture.color_at(x, y).r < 128 { inked.push(x) }
      }
    }

    expect inked.all(x => 70 <= x < 1190)
    widths.push(if inked.is_empty() { 0 } else { inked[inked.size - 1] - inked[0] })
  }

  widths
}

test "the picture has a line for each nation that consulted, red's first, and the longest fits" {
  set_time_limit(3m)
  expect admission_widths([], []) == [0, 0]
  short = admission_widths([11], [])
  expect short[0] > 400 and short[1] == 0
  mixed = admission_widths([11], all_but_one)
  expect mixed[0] == short[0] and mixed[1] > short[0] + 200
  long = admission_widths(all_but_one, all_but_one)
  expect long[0] > short[0] + 200 and long[1] == mixed[1]
}

test "the longest sentences about the Admiral fit a phone, under the verdict" {
  set_time_limit(2m)
  tab = open_helped(all_but_one, all_but_one)
  tab.resize(320, 640)
  rounds = "consulted the Admiral in rounds 2, 3, 4, 5, 6, 7, 8, 9, 10, 11 and 12."
  expect verdict_and_admissions(tab)[1..] == ["The Republic {rounds}", "The Kingdom {rounds}"]
  expect not tab.overflows_horizontally(css("html"))
  boxes = tab.bounding_boxes(css(".verdict, .admission"))
  for i in 1..3 {
    expect boxes[i].y >= boxes[i - 1].y + boxes[i - 1].height
    expect boxes[i].x >= 0.0 and boxes[i].x + boxes[i].width <= 320.0
  }
}

// The number of dark pixels on the line under each plate.
fn title_ink(last_round: Str) -> List<Int> {
  tab = open_saved("duchy", "{eleven_rounds} {last_round}")
  picture = Picture(save_picture(tab).body, 2433)
  tab.close()
  List.filled_by(12, i => {
    (left, top) = (80 + 502 * (i % 4), 1272 + 504 * (i / 4))
    var dark = 0
    for y in top..top + 60 {
      for x in left..left + 480 {
        if picture.color_at(x, y).r < 128 { dark += 1 }
      }
    }

    dark
  })
}

test "every plate of the picture has a title, and only the last changes with the last round" {
  set_time_limit(3m)
  (first, second) = (title_ink("3I9 3G5"), title_ink("2D5 3G5"))
  expect first.all(dark => dark > 300)
  expect first[..11] == second[..11] and first[11] != second[11]
}

test "the rival's last reply brings the atlas too" {
  set_time_limit(2m)
  tab = open_saved("empire", eleven_rounds)

  // The scores are level, and this move throws away most of the Republic's grounds.
  row(tab, "A3", "D5")
  wait(5s)
  expect tab.texts(css(".verdict"))[0].starts_with("The Empire of Skiff prevails")
  expect tab.has_text(css(".dedication"), "The Republic is included for scale.")
}

test "a ground that's under a boat has its tag on the large map, as it does on a plate" {
  set_time_limit(2m)
  tab = open_atlas()
  wait(7s)

  // The Duchy's last move ends on the ground at G5. A tag is nearly white beside its fish.
  for map in [css(".plate:nth-child(12) canvas"), css(".frontispiece canvas")] {
    expect color_near(tab, "G5", 17.5, 25.0, target: map).b > 220
  }
}
