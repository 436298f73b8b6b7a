// What a person does with the page, for its tests.
import json
import test_tabs { BrowserTab, TestColor, becomes_true, css, open_blank_tab, wait }
import ./rules/endgames { long_game, twelve_rounds }
import ./rules/game { Round }
import ./rules/helpers { at, moves_named, name_of }
import ./voyage { Consultation, Voyage }

pub fn chart() -> Text { css("#chart") }

pub fn open_first_visit() -> BrowserTab {
  tab = open_blank_tab()
  tab.resize(1280, 800)
  tab.set_frame_rate(4)
  tab.visit("/")
  tab
}

pub fn start_game(tab: BrowserTab, opponent: Str, sea: Str) {
  tab.click("New game")
  tab.click(css("label b", text: opponent))
  tab.type(css("#sea"), sea)
  tab.click("Launch")
}

// A game between two people, on sea 1. That has grounds at C3, C5, D4, D8, E2, E5, E10, F4, F6, F8,
// G3 and G5, and opposite those. The Republic's boats start at C4, A6 and C8, and its buoy is at
// D6.
pub fn open_game() -> BrowserTab {
  tab = open_first_visit()
  tab.store(:local, "voyage", `{"sea": 1, "opponent": "kingdom"}`)
  tab
}

// A game in the text that the page saved before it kept a record of asking. It's written by
// hand, so that it stays the same whatever the page saves now.
pub fn save_of(opponent: Str, moves: Str, sea: Int = 1) -> Text {
  saved = moves_named(moves).map(move => {
    "\{\"boat\": {move.boat}, \"to\": \{\"x\": {move.to.x}, \"y\": {move.to.y}}}"
  })

  "\{\"sea\": {sea}, \"opponent\": \"{opponent}\", \"moves\": [{saved.join(", ")}]}"
}

pub fn open_saved(opponent: Str, moves: Str, sea: Int = 1) -> BrowserTab {
  tab = open_first_visit()
  tab.store(:local, "voyage", save_of(opponent, moves, sea: sea))
  tab
}

// The first so many moves of the long game.
pub fn long_save(count: Int, against: Str = "principality") -> Text {
  save_of(against, long_game(count), sea: 77)
}

pub fn open_long_game(count: Int, against: Str = "principality") -> BrowserTab {
  open_saved(against, long_game(count), sea: 77)
}

pub fn open_atlas() -> BrowserTab { open_saved("duchy", twelve_rounds) }

// The atlas of a game between friends, who asked the Admiral in these rounds.
pub fn open_helped(red: [Round], blue: [Round]) -> BrowserTab {
  tab = open_saved("kingdom", twelve_rounds)
  consulted = red.map(round => Consultation { side: :west, round })
    + blue.map(round => Consultation { side: :east, round })
  tab.store(:local, "voyage", json.encode(Voyage { ..saved_game(tab), consulted }))
  tab
}

// These rounds make the longest sentence about the Admiral.
pub const all_but_one: List<Round> = [2, 3, 4, 5, 6, 7, 8, 9, 10, 11, 12]

// A saved game on a touch screen.
pub fn open_on_phone(opponent: Str, moves: Str, sea: Int, width: Int) -> BrowserTab {
  tab = open_blank_tab()
  tab.add_touch_screen()
  tab.resize(width, 800, pixel_ratio: 3.0)
  tab.set_frame_rate(4)
  tab.store(:local, "voyage", save_of(opponent, moves, sea: sea))
  tab.visit("/")
  tab
}

pub fn saved_game(tab: BrowserTab) -> Voyage {
  json.decode<Voyage>(tab.stored(:local, "voyage") else panic("nothing is saved"))
}

// The last move that's saved, as in "1E2".
pub fn last_move(tab: BrowserTab) -> Text { name_of(saved_game(tab).moves.last() else return "") }

// The saved record of asking the Admiral, as in "west 11, east 11".
pub fn saved_record(tab: BrowserTab) -> Text {
  saved_game(tab).consulted.map(asked => "{asked.side.name} {asked.round}").join(", ")
}

// Whether just this game is saved, with just this record.
pub fn has_save(tab: BrowserTab, save: Str, record: Str) -> Bool {
  saved_game(tab).without_record() == json.decode<Voyage>(save) and saved_record(tab) == record
}

// The pixels of a map at these offsets from a point such as "C4". Offsets are in the map's own
// pixels, of which it has 860 across. This is worked out apart from the page's own layout.
pub fn pixels_by(tab: BrowserTab, map: Str, name: Str, offsets: [(F64, F64)]) -> List<(F64, F64)> {
  scale = tab.bounding_box(map).width / 860.0
  point = at(name)
  (x, y) = (F64(70 + 60 * point.x) * scale, F64(70 + 60 * point.y) * scale)
  offsets.map(((dx, dy)) => (x + dx * scale, y + dy * scale))
}

pub fn pixel(tab: BrowserTab, name: Str) -> (F64, F64) {
  pixels_by(tab, chart(), name, [(0.0, 0.0)])[0]
}

pub fn point_to(tab: BrowserTab, name: Str) {
  (x, y) = pixel(tab, name)
  tab.point_at(chart(), x, y)
}

// Presses the chart at the first of these pixels, moves through the rest, and lifts.
pub fn press_along(tab: BrowserTab, path: [(F64, F64)], is_finger: Bool) {
  (x, y) = path[0]
  if is_finger {
    tab.finger_down(chart(), x, y)
    for (to_x, to_y) in path[1..] { tab.finger_move(chart(), to_x, to_y) }
    tab.finger_up()
  } else {
    tab.point_at(chart(), x, y)
    tab.pointer_down()
    for (to_x, to_y) in path[1..] { tab.point_at(chart(), to_x, to_y) }
    tab.pointer_up()
  }
}

pub fn click_on(tab: BrowserTab, name: Str) { press_along(tab, [pixel(tab, name)], false) }

pub fn tap_on(tab: BrowserTab, name: Str) { press_along(tab, [pixel(tab, name)], true) }

// Puts a finger on a point, and leaves it there.
pub fn touch(tab: BrowserTab, name: Str) {
  (x, y) = pixel(tab, name)
  tab.finger_down(chart(), x, y)
}

// Drags a boat, and waits for it to arrive.
pub fn row(tab: BrowserTab, from: Str, to: Str) {
  point_to(tab, from)
  tab.pointer_down()
  point_to(tab, to)
  tab.pointer_up()
  wait(1s)
}

// Rows the Admiral's counsel so many times, and waits for each reply and haul.
pub fn heed(tab: BrowserTab, turns: Int) {
  for _ in 0..turns {
    tab.press("h")
    expect counsel(tab) != ""
    tab.press("enter")
    wait(4500ms)
  }
}

// Holds an inquiry, and waits for its finding.
pub fn hold_inquiry(tab: BrowserTab) {
  tab.click("Hold an inquiry")
  expect becomes_true(10s, () => tab.count(css("progress")) == 0)
}

pub fn guidance(tab: BrowserTab) -> Text { tab.texts(css(".guidance")).join("") }

pub fn lookout(tab: BrowserTab) -> Text { tab.texts(css(".lookout")).join("") }

pub fn counsel(tab: BrowserTab) -> Text { tab.texts(css(".counsel")).join("") }

pub fn colors_by(tab: BrowserTab, map: Str, name: Str, offsets: [(F64, F64)]) -> List<TestColor> {
  pixels_by(tab, map, name, offsets).map(((x, y)) => tab.color_at(map, x, y))
}

// The color at one offset from a point, once a frame has been drawn.
pub fn color_near(tab: BrowserTab, name: Str, dx: F64, dy: F64, target: Str = "") -> TestColor {
  wait(300ms)
  colors_by(tab, if target.is_empty() { chart() } else { target }, name, [(dx, dy)])[0]
}

// Whose color this seems to be.
pub fn owner(color: TestColor) -> Text {
  if color.g > color.b + 45 { return "disputed" }
  if color.b > color.g + 15 { return "east" }
  if color.r > color.g + 28 { "west" } else { "open" }
}

// Who seems to own the water in the middle of the square to the southeast of a point.
pub fn tint(tab: BrowserTab, name: Str) -> Text { owner(color_near(tab, name, 30.0, 30.0)) }

// The atlas's verdict, and then its sentences about the Admiral.
pub fn verdict_and_admissions(tab: BrowserTab) -> List<Text> {
  tab.texts(css(".verdict, .verdict ~ .admission"))
}

// A line of both nations' cards, such as ".rope", with the west's first.
pub fn figures(tab: BrowserTab, line: Str) -> List<Text> { tab.texts(css(".nation {line}")) }
