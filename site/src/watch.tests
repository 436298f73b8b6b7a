import test_tabs { role, wait }
import ./player {
  click_on, guidance, long_save, lookout, open_first_visit, open_long_game, point_to, start_game,
}

with test_tabs

const all_clear = "No ground is in danger."
const wedge_at_e9 = "The Principality could row boat 1 to E9, and spoil 9 fish."
const four_in_danger = "In danger: E5, E7, F8, G2. {wedge_at_e9}"

test "the lookout follows the aim, and stays on over a reload and a new game" {
  set_time_limit(2m)
  tab = open_long_game(20)
  expect lookout(tab) == "" and tab.attribute("Lookout", "aria-pressed") == "false"
  tab.press("l")
  expect lookout(tab) == four_in_danger and tab.texts(role(:status)).has(four_in_danger)
  expect tab.attribute("Lookout", "aria-pressed") == "true"

  click_on(tab, "H1")
  point_to(tab, "K3")
  expect lookout(tab) == "In danger: E5, E7, F8. {wedge_at_e9}"
  point_to(tab, "L1")
  expect guidance(tab).starts_with("L1 would take") and lookout(tab) == four_in_danger

  tab.reload()
  expect lookout(tab) == four_in_danger
  expect tab.stored(:local, "voyage") == long_save(20)
  start_game(tab, "Principality of Pedalo", "1")
  expect lookout(tab) == all_clear

  tab.click("Lookout")
  expect lookout(tab) == ""
  tab.reload()
  expect lookout(tab) == ""
}

test "a friend has the lookout too, which goes by the next round's shoals and rope" {
  set_time_limit(2m)
  tab = open_long_game(21, against: "kingdom")
  tab.click("Lookout")
  expect lookout(tab) == "In danger: F3, K5. The Republic could row boat 1 to K5, and spoil 3 fish."
  click_on(tab, "M4")
  point_to(tab, "M3")
  expect lookout(tab)
    == "In danger: F3, J3, K5, L3. The Republic could row boat 2 to C3, and spoil 4 fish."

  tab.store(:local, "voyage", long_save(23, against: "kingdom"))
  expect lookout(tab) == all_clear
  click_on(tab, "G10")
  point_to(tab, "D9")
  expect guidance(tab).starts_with("Row to D9:") and lookout(tab) == all_clear
}

test "the lookout is silent while a boat is under way or the rival thinks" {
  set_time_limit(2m)
  tab = open_long_game(20)
  tab.press("l")
  click_on(tab, "H1")
  always(
    () => (lookout(tab) == "") == guidance(tab).starts_with("The "),
    () => {
      click_on(tab, "K3")
      wait(4s)
    },
  )

  expect tab.is_visible("Round 12 of 12") and lookout(tab).starts_with("In danger:")
}

test "the lookout works when nothing can be saved" {
  tab = open_first_visit()
  tab.set_storage_full(true)
  tab.press("l")
  expect lookout(tab) == all_clear
}
