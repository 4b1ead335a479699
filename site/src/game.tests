import test_tabs { BrowserTab, css, wait }
import ./canvas_helpers { five_wide, halo_color }
import ./levels { levels }
import ./list_helpers { choose_valley }
import ./play_helpers { drive, figures, open_game, open_still, report }
import ./storage_helpers { Form }
import ./window_helpers { desktop, phone }

with test_tabs

test "following the hints crosses each valley in par" {
  set_time_limit(300s)
  index = each(0..levels.size)
  tab = open_still(size: phone)
  choose_valley(tab, index + 1)
  for left in reverse 1..=levels[index].par {
    tab.press("h")
    advice = report(tab)
    expect advice.contains(". The hut is {left} move")
    drive(tab, advice[3..4])
  }

  expect tab.is_visible("Home in {levels[index].par} moves") and tab.is_disabled("Hint")
}

test "a hint lights up its square, and goes once the sled moves" {
  tab = open_game()
  drive(tab, "ene")
  tab.click("Hint")
  wait(1s)
  expect report(tab) == "Go east. The hut is 3 moves away."
  expect five_wide.color(tab, 3.23, 1.0) == halo_color
  expect five_wide.color(tab, 1.23, 1.0) != halo_color
  drive(tab, "e")
  expect report(tab) == "You can go north or east or south."
}

test "at a dead end, the hint offers to go back to where there was still a way" {
  tab = open_game()
  drive(tab, "enew")
  tab.click("Hint")
  expect report(tab) == "There's no way to the hut from here. Go back 1 move."
  tab.click("Go back")
  expect figures(tab) == "Moves 3, Par 6, Sun SW 3 pm"
}

test "Undo brings back the moves that Go back took off" {
  tab = open_game()
  choose_valley(tab, 8)
  drive(tab, "nnesnwn")
  tab.click("Hint")
  expect report(tab) == "There's no way to the hut from here. Go back 4 moves."
  tab.click("Go back")
  expect figures(tab) == "Moves 3, Par 20, Sun W 6 pm"
  tab.click("Undo")
  expect figures(tab) == "Moves 7, Par 20, Sun E 6 am"
  tab.click("Undo")
  expect figures(tab) == "Moves 6, Par 20, Sun NE 3 am"
}

test "going back takes off every move that it said it would, even after a thousand in circles" {
  (lead_in, lap) = ("enseesns", "seenswwn")
  tab = open_game()
  each(Form.all).store_bookmark(tab, "Special Delivery", lead_in + lap.repeat(130))
  tab.reload()
  expect figures(tab) == "Moves 1048, Par 16, Sun S Noon"
  tab.click("Hint")
  expect report(tab) == "There's no way to the hut from here. Go back 1,045 moves."
  tab.click("Go back")
  expect figures(tab) == "Moves 3, Par 16, Sun NW 9 pm"
  tab.click("Undo")
  expect figures(tab) == "Moves 1048, Par 16, Sun S Noon"
}

test "a double click on Hint at a dead end gives the advice, and takes no moves off" {
  tab = open_game()
  drive(tab, "enew")
  tab.double_click("Hint")
  expect figures(tab) == "Moves 4, Par 6, Sun W 6 pm"
  expect report(tab) == "There's no way to the hut from here. Go back 1 move."
}

type Press = double_click | double_tap | held_key | held_enter

fn Press.make(self, tab: BrowserTab) {
  button = css(".actions button:last-child")
  match self {
    :double_click => tab.double_click(button)
    :double_tap => for _ in 0..2 { tab.tap(button) }
    :held_key | :held_enter => {
      key = if self == :held_key { "h" } else { "enter" }
      tab.key_down(key)
      tab.key_repeat(key)
      tab.key_up(key)
    }
  }
}

test "however it's pressed, the first press gives the advice and only the next one takes it" {
  press = each(Press.double_click, Press.double_tap, Press.held_key, Press.held_enter)
  tab = open_still(size: desktop)
  drive(tab, "enew")
  if press == :held_enter { tab.focus("Hint") }
  press.make(tab)
  expect figures(tab) == "Moves 4, Par 6, Sun W 6 pm" and tab.is_visible("Go back")
  wait(1s)
  press.make(tab)
  expect figures(tab) == "Moves 3, Par 6, Sun SW 3 pm"
  expect report(tab) == "You can go east or west."
  if press == :held_enter { expect tab.is_focused("Hint") }
}
