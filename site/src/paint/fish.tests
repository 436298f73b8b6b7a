import test_tabs { BrowserTab, TestColor, css, wait }
import ../player { chart, color_near, colors_by, open_atlas, open_long_game }
import ../rules/endgames { twelve_rounds }
import ../rules/helpers { game_after }

with test_tabs

fn ink_name(found: TestColor) -> Text? {
  inks = [("red", 190, 52, 36), ("blue", 38, 62, 150), ("gray", 133, 122, 102)]
  inks.first_where(((_, r, g, b)) => {
    (found.r - r).abs() + (found.g - g).abs() + (found.b - b).abs() < 40
  })?.0
}

// Whether the tag below a point is a row of this many fish, each with the tag's cream on both
// sides. A fish is looked at below its middle, where a strike doesn't cross it.
fn has_tag(tab: BrowserTab, map: Str, name: Str, count: Int, paint: Str) -> Bool {
  half_fish = if count == 1 { 16.5 } else { 12.0 }
  gaps = List.filled_by(count + 1, i => (half_fish * F64(2 * i - count), 25.0))
  fish = List.filled_by(count, i => (half_fish * F64(2 * i + 1 - count) + 2.0, 27.0))
  colors_by(tab, map, name, gaps).all(gap => gap.r >= 240 and gap.b >= 225)
    and colors_by(tab, map, name, fish).all(found => ink_name(found) == paint)
}

fn fish_on_tag(tab: BrowserTab, map: Str, name: Str, paint: Str) -> Int {
  [3, 2, 1].first_where(count => has_tag(tab, map, name, count, paint)) else 0
}

test "a ground under a boat is tagged with its fish, on a desktop and on a phone" {
  set_time_limit(2m)
  tab = open_long_game(20)
  (width, ratio) = each((1280, 2.0), (390, 3.0))
  tab.resize(width, 800, pixel_ratio: ratio)
  wait(1s)
  expect fish_on_tag(tab, chart(), "G10", "blue") == 3
  expect fish_on_tag(tab, chart(), "H9", "gray") == 1
}

// Reads every tag on a map, and returns the number and color of the fish on each.
fn check_tags(tab: BrowserTab, map: Str, sea: Sea) -> List<(Int, Text)> {
  sea.grounds.filter(ground => sea.is_occupied(ground.at)).map(ground => {
    paint: Text = match sea.status(ground.at) {
      :held(:west) => "red"
      :held(:east) => "blue"
      else => "gray"
    }

    expect fish_on_tag(tab, map, ground.at.name(), paint) == ground.shoal

    // A strike passes just above each fish's head.
    heads = List.filled_by(ground.shoal, i => (F64(24 * i - 12 * (ground.shoal - 1) + 7), 18.0))
    for above in colors_by(tab, map, ground.at.name(), heads) {
      expect (above.g < 128) == (paint == "gray")
    }

    (Int(ground.shoal), paint)
  })
}

test "every tag in an atlas has its ground's fish, in the holder's color or struck out" {
  set_time_limit(3m)
  game = game_after(1, twelve_rounds)
  tab = open_atlas()
  tab.resize(1280, 800, pixel_ratio: 3.0)
  tab.set_reduced_motion(true)
  tab.reload()
  wait(1s)
  var seen = check_tags(tab, css(".frontispiece canvas"), game.rounds[11])
  expect not seen.is_empty()
  for i, sea in game.rounds {
    seen += check_tags(tab, css(".plate:nth-child({i + 1}) canvas"), sea)
  }

  // This game has each number of fish in each color.
  expect Set.of(seen).size == 9
}

test "a ground that's under a boat has its tag on the large map, as it does on a plate" {
  set_time_limit(2m)
  tab = open_atlas()
  wait(7s)

  // The Duchy's last move ends on the ground at G5. A tag is nearly white beside its fish.
  for map in [css(".plate:nth-child(12) canvas"), css(".frontispiece canvas")] {
    expect color_near(tab, "G5", 17.5, 25.0, target: map).b > 220
  }
}
