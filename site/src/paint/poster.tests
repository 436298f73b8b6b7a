// The boats and winners here come from a separate model of the rules, which shares no code with
// them.
import test_tabs { BrowserTab, TestColor, TestFile, becomes_true }
import ../player { all_but_one, open_atlas, open_helped, open_saved }
import ../rules/endgames { eleven_rounds }
import ../rules/game { Round }
import ./png { Picture }

with test_tabs

// The list of downloads has those of earlier tabs too.
fn save_picture(tab: BrowserTab) -> TestFile {
  earlier = tab.downloads().size
  tab.click("Save as a picture")
  expect becomes_true(10s, () => tab.downloads().size == earlier + 1)
  tab.downloads()[earlier]
}

test "the atlas can be saved as a picture" {
  set_time_limit(2m)
  file = save_picture(open_atlas())
  expect file.name == "rowboat-atlas.png" and file.body[1..].starts_with("PNG")
  expect (file.body.be32(16), file.body.be32(20)) == (some(2146), some(2433))
}

// Finds the red boats and then the blue ones on one map of the picture, by looking for a hull at
// every point of the grid. The map's top left corner is at (left, top).
fn boats_on(picture: Picture, left: F64, top: F64, scale: F64) -> Text {
  red = TestColor { r: 190, g: 52, b: 36, a: 255 }
  blue = TestColor { r: 38, g: 62, b: 150, a: 255 }
  fleets = [(red, 1), (blue, -1)].map(((paint, heading)) => {
    var found = List<Text>()
    for column in 0..13 {
      for line in 0..11 {
        is_hull = [(18 * heading, 1), (-heading, 8)].all(((dx, dy)) => {
          x = left + scale * F64(70 + 60 * column + dx)
          y = top + scale * F64(70 + 60 * line + dy)
          picture.color_at(
            x.to_int() else panic("not a number"),
            y.to_int() else panic("not a number"),
          ) == paint
        })

        if is_hull { found.push("{Char(u8(65 + column))}{line + 1}") }
      }
    }

    found.join(" ")
  })

  fleets.join(" / ")
}

test "the picture has the twelve rounds in order, and the last borders on its large map" {
  set_time_limit(3m)
  picture = Picture(save_picture(open_atlas()).body, 2433)
  plates = List.filled_by(
    12,
    i => boats_on(picture, 80.0 + 501.6 * F64(i % 4), 850.0 + 504.4 * F64(i / 4), 0.56),
  )
  expect plates == [
    "A6 C8 E2 / I10 K4 M6",
    "A6 E2 F6 / H6 I10 M6",
    "A4 E2 F6 / H6 I10 M8",
    "A4 E2 I6 / F6 I10 M8",
    "A4 E2 J4 / E5 I10 M8",
    "A4 G1 J4 / E5 I10 M9",
    "A4 G1 I7 / E5 G11 M9",
    "A3 G1 I7 / G3 G11 M9",
    "A3 G1 G9 / E5 G11 M9",
    "A3 G1 J8 / D4 G11 M9",
    "A3 I1 J8 / D4 E11 M9",
    "A3 I1 I9 / E11 G5 M9",
  ]
  expect boats_on(picture, 1216.4, 70.0, 1.0) == "A3 I1 I9 / E11 G5 M9"
}

// The dark pixels of the line on which the picture names the winner.
fn verdict_ink(opponent: Str, last_round: Str) -> List<(Int, Int)> {
  tab = open_saved(opponent, "{eleven_rounds} {last_round}")
  picture = Picture(save_picture(tab).body, 650)
  tab.close()
  var dark = List<(Int, Int)>()
  for y in 590..650 {
    for x in 60..1200 {
      if picture.color_at(x, y).r < 128 { dark.push((x, y)) }
    }
  }

  dark
}

// A test can't read letters, whose shapes depend on the machine's fonts. But the verdict names only
// the winner, so it changes with the opponent's name just when the east has won.
test "the picture names the nation that won" {
  set_time_limit(3m)
  (last_round, has_east_won) = each(("3I9 3G5", false), ("2D5 3G5", true))
  against_duchy = verdict_ink("duchy", last_round)
  expect against_duchy.size > 1000
  expect (verdict_ink("empire", last_round) != against_duchy) == has_east_won
}

// The width of the ink on each of the two lines under the picture's verdict, which has to keep
// clear of the frame and the large map.
fn admission_widths(red: [Round], blue: [Round]) -> List<Int> {
  tab = open_helped(red, blue)
  picture = Picture(save_picture(tab).body, 750)
  tab.close()
  var widths = List<Int>()
  for top in [665, 705] {
    var inked = List<Int>()
    for x in 40..1210 {
      for y in top..top + 40 {
        if picture.color_at(x, y).r < 128 { inked.push(x) }
      }
    }

    expect inked.all(x => 70 <= x < 1190)
    widths.push(if inked.is_empty() { 0 } else { inked[inked.size - 1] - inked[0] })
  }

  widths
}

test "the picture has a line for each nation that consulted, red's first, and the longest fits" {
  set_time_limit(3m)
  expect admission_widths([], []) == [0, 0]
  short = admission_widths([11], [])
  expect short[0] > 400 and short[1] == 0
  mixed = admission_widths([11], all_but_one)
  expect mixed[0] == short[0] and mixed[1] > short[0] + 200
  long = admission_widths(all_but_one, all_but_one)
  expect long[0] > short[0] + 200 and long[1] == mixed[1]
}

// The number of dark pixels on the line under each plate.
fn title_ink(last_round: Str) -> List<Int> {
  tab = open_saved("duchy", "{eleven_rounds} {last_round}")
  picture = Picture(save_picture(tab).body, 2433)
  tab.close()
  List.filled_by(12, i => {
    (left, top) = (80 + 502 * (i % 4), 1272 + 504 * (i / 4))
    var dark = 0
    for y in top..top + 60 {
      for x in left..left + 480 {
        if picture.color_at(x, y).r < 128 { dark += 1 }
      }
    }

    dark
  })
}

test "every plate of the picture has a title, and only the last changes with the last round" {
  set_time_limit(3m)
  (first, second) = (title_ink("3I9 3G5"), title_ink("2D5 3G5"))
  expect first.all(dark => dark > 300)
  expect first[..11] == second[..11] and first[11] != second[11]
}
