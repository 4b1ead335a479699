// What one tab does while storage has no room. tabs.tests has what several do.
import test_tabs
import ./drawing_helpers { small }
import ./list_helpers { cards, choose_valley, delete_valley }
import ./maker_helpers { open_maker }
import ./play_helpers { drive, figures, heading, open_game, open_link, open_still, reload }
import ./storage_helpers { earlier_saves, fill_storage, notice }

with test_tabs

test "the player is told once if the trip can't be saved, and again if the score can't" {
  tab = open_game()
  tab.set_storage_full(true)
  drive(tab, "e")
  expect tab.is_visible(notice)
  tab.click("Dismiss")
  drive(tab, "nees")
  expect not tab.is_visible(notice)
  drive(tab, "e")
  expect tab.is_visible(notice) and tab.is_visible("Home in 6 moves")
}

test "while storage is full, each valley keeps its trip in the tab, and is saved once there's room" {
  tab = open_game()
  drive(tab, "e")
  tab.set_storage_full(true)
  drive(tab, "ne")
  choose_valley(tab, 1)
  expect figures(tab) == "Moves 3, Par 6, Sun SW 3 pm"
  choose_valley(tab, 4)
  drive(tab, "ee")
  choose_valley(tab, 2)
  choose_valley(tab, 1)
  expect figures(tab) == "Moves 3, Par 6, Sun SW 3 pm"
  tab.set_storage_full(false)
  drive(tab, "e")
  tab.reload()
  choose_valley(tab, 4)
  expect figures(tab) == "Moves 2, Par 7, Sun NE 3 am"
}

test "while storage is full, a linked valley still plays, and is saved once there's room" {
  tab = open_game()
  tab.set_storage_full(true)
  open_link(tab, "valley={small}&sun=n&name=The%20Ferry&par=3")
  drive(tab, "e")
  expect heading(tab) == "The Ferry" and figures(tab) == "Moves 1, Par 8, Sun NE 3 am"
  tab.set_storage_full(false)
  drive(tab, "n")
  reload(tab)
  expect heading(tab) == "The Ferry" and figures(tab) == "Moves 2, Par 8, Sun E 6 am"
}

test "the next move saves a draft and a choice of sound that had no room" {
  set_time_limit(120s)
  tab = open_still()
  tab.set_storage_full(true)
  tab.click("Turn sound off")
  tab.click("Dismiss")
  open_maker(tab)
  tab.type("Name", "Pond")
  tab.click("Dismiss")
  tab.click("Back")
  tab.set_storage_full(false)
  drive(tab, "e")
  reload(tab)
  expect tab.is_visible("Turn sound on")
  open_maker(tab)
  expect tab.value("Name") == "Pond"
}

test "Delete works while storage is full, even behind a trip that has no room" {
  set_time_limit(120s)
  tab = open_still(saved: earlier_saves())
  open_link(tab, "valley=sh&sun=n&name=New")
  choose_valley(tab, 1)
  fill_storage(tab)
  drive(tab, "e")
  tab.click("Dismiss")
  name = each("east", "north", "New")
  delete_valley(tab, name)
  expect not tab.is_visible(notice)
  reload(tab)
  listed: List<Text> = [
    "southwest Par 1",
    "east Par 1 1 move under way",
    "north Best 5 · Par 1 2 moves under way",
    "New Par 1",
  ]
  expect cards(tab) == listed.filter(card => not card.starts_with(name))
}
