// The figures in these tests come from a separate model of the rules, which shares no code with
// them.
import test_tabs { BrowserTab, becomes_true, css, wait }
import ../player { color_near, open_saved, owner, row }

with test_tabs

// These were played on sea 1.
const eleven_rounds =
  "1E2 1I10 3F6 3H6 2A4 2M8 3I6 3F6 3J4 3E5 1G1 2M9 " + "3I7 1G11 2A3 3G3 3G9 3E5 3J8 3D4 1I1 1E11"

fn open_atlas() -> BrowserTab { open_saved("duchy", "{eleven_rounds} 3I9 3G5") }

test "the last move brings the atlas, and taking it back returns to the game" {
  set_time_limit(2m)
  tab = open_saved("kingdom", "{eleven_rounds} 3I9")
  expect tab.count(css(".plate")) == 0
  row(tab, "D4", "G5")
  wait(2s)
  expect tab.is_visible("The Republic of Rowboat prevails, by 198 fish to 191.")
  expect tab.count(css(".plate")) == 12

  tab.click("Take back")
  row(tab, "D4", "E3")
  wait(2s)
  expect tab.is_visible("Each nation lands 193 fish, and both declare victory.")
}

test "each plate has its own round's hauls, title and borders" {
  set_time_limit(2m)
  tab = open_atlas()
  expect tab.texts(css(".hauls .west"))
    == [3, 8, 14, 16, 19, 24, 24, 17, 17, 15, 18, 23].map(fish => "Republic {fish} fish")
  expect tab.texts(css(".hauls .east"))
    == [3, 8, 14, 16, 21, 25, 20, 20, 17, 14, 17, 16].map(fish => "Duchy {fish} fish")

  // In round 8 the Republic only shuffles a boat, while the Duchy's goes to G3.
  expect tab.texts(css(".plate h3"))[7] == "Plate VIII The Outrage at G3"
  expect tab.texts(css(".plate p:not(.hauls)"))[7]
    == "Wherein the Duchy, to the wonder of the gulls, casts into dispute 3 grounds of the Republic."

  // The water between G4 and H5 changes hands in that round, and the water by I8 doesn't.
  colors = [7, 8].map(number => {
    plate = css(".plate:nth-child({number}) canvas")
    ["G4", "I8"].map(name => owner(color_near(tab, name, 30.0, 30.0, target: plate)))
  })

  expect colors[0] == ["west", "east"] and colors[1] == ["disputed", "east"]
}

test "the large map plays through the rounds, and then follows the slider" {
  set_time_limit(2m)
  tab = open_atlas()
  expect tab.is_visible("The Founding")
  wait(7s)
  expect tab.is_visible("Round 12")

  // The Republic's waters reach the square by E3 only after the first round.
  map = css(".frontispiece canvas")
  claimed = color_near(tab, "E3", 30.0, 30.0, target: map)
  tab.type("Round to show", "1")
  wait(2s)
  expect tab.is_visible("Round 1")
  expect color_near(tab, "E3", 30.0, 30.0, target: map).g > claimed.g + 60
}

test "the atlas fits a phone, and a new game can be started from it" {
  set_time_limit(2m)
  tab = open_atlas()
  tab.resize(360, 740)
  expect not tab.overflows_horizontally(css("html"))
  expect tab.bounding_boxes(css(".ledger tbody td")).all(cell => cell.x + cell.width <= 360.0)
  tab.click("New game")
  tab.click("Launch")
  expect tab.is_visible("Round 1 of 12")
}

test "the table has each round's hauls, disputes and areas" {
  set_time_limit(2m)
  tab = open_atlas()
  expect tab.count(css(".ledger tbody tr")) == 12
  cells = tab.texts(css(".ledger tbody td"))
  expect cells[24..30] == ["5", "19", "21", "3", "18.0", "17.5"]
  expect cells[66..] == ["12", "23", "16", "7", "35.0", "25.0"]
}

test "the atlas can be saved as a picture" {
  set_time_limit(2m)
  tab = open_atlas()
  tab.click("Save as a picture")
  expect becomes_true(10s, () => tab.downloads().size == 1)
  file = tab.downloads()[0]
  expect file.name == "rowboat-atlas.png" and file.body[1..].starts_with("PNG")
  expect (file.body.be32(16), file.body.be32(20)) == (some(2146), some(2433))
}

test "the rival's last reply brings the atlas too" {
  set_time_limit(2m)
  tab = open_saved("empire", eleven_rounds)

  // The scores are level, and this move throws away most of the Republic's grounds.
  row(tab, "A3", "D5")
  wait(5s)
  expect tab.texts(css(".verdict"))[0].starts_with("The Empire of Skiff prevails")
  expect tab.has_text(css(".dedication"), "The Republic is included for scale.")
}
