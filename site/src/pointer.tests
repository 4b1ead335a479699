import test_tabs { BrowserTab, css }
import ./canvas_helpers { five_wide }
import ./play_helpers { figures, open_game, report }

with test_tabs

fn point_at(tab: BrowserTab, x: F64, y: F64) {
  (left, top) = five_wide.pixel(tab, x, y)
  tab.point_at(css("canvas"), left, top)
}

fn click_at(tab: BrowserTab, x: F64, y: F64) {
  point_at(tab, x, y)
  tab.pointer_down()
  tab.pointer_up()
}

test "clicking each square in turn reaches the hut, and a double click moves once" {
  tab = open_game()
  for (x, y) in [(1.0, 2.0), (1.3, 1.3), (2.0, 1.0), (3.0, 1.0), (2.7, 2.0)] {
    click_at(tab, x, y)
    click_at(tab, x, y)
  }

  click_at(tab, 4.0, 2.0)
  expect figures(tab) == "Moves 6, Par 6, Sun N Midnight"
  expect report(tab) == "You're at the hut."
}

test "a swipe steers along itself, unless it's interrupted" {
  tab = open_game()
  tab.resize(390, 800)
  tab.finger_down(css("canvas"), 200.0, 250.0)
  tab.finger_move(css("canvas"), 205.0, 150.0)
  tab.cancel_touch()
  expect figures(tab) == "Moves 0, Par 6, Sun E 6 am"
  tab.finger_down(css("canvas"), 200.0, 150.0)
  tab.finger_move(css("canvas"), 205.0, 250.0)
  tab.finger_up()
  expect report(tab) == "That's slush. The sled needs snow that's firm already."
}

test "a right click doesn't steer" {
  tab = open_game()
  tab.right_click(css("canvas"))
  expect figures(tab) == "Moves 0, Par 6, Sun E 6 am"
}
