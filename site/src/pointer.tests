import test_tabs { BrowserTab, css, wait }
import ./canvas_helpers { arrow_color, five_wide, suns_drawn }
import ./play_helpers { drive, figures, open_game, report }

with test_tabs

fn point_at(tab: BrowserTab, x: F64, y: F64) {
  (left, top) = five_wide.pixel(tab, x, y)
  tab.point_at(css("canvas"), left, top)
}

fn click_at(tab: BrowserTab, x: F64, y: F64) {
  point_at(tab, x, y)
  tab.pointer_down()
  tab.pointer_up()
}

test "clicking each square in turn reaches the hut, and a double click moves once" {
  tab = open_game()
  for (x, y) in [(1.0, 2.0), (1.3, 1.3), (2.0, 1.0), (3.0, 1.0), (2.7, 2.0)] {
    click_at(tab, x, y)
    click_at(tab, x, y)
  }

  click_at(tab, 4.0, 2.0)
  expect figures(tab) == "Moves 6, Par 6, Sun N Midnight"
  expect report(tab) == "You're at the hut."
}

test "a swipe steers along itself, unless it's interrupted" {
  tab = open_game()
  tab.resize(390, 800)
  tab.finger_down(css("canvas"), 200.0, 250.0)
  tab.finger_move(css("canvas"), 205.0, 150.0)
  tab.cancel_touch()
  expect figures(tab) == "Moves 0, Par 6, Sun E 6 am"
  tab.finger_down(css("canvas"), 200.0, 150.0)
  tab.finger_move(css("canvas"), 205.0, 250.0)
  tab.finger_up()
  expect report(tab) == "That's slush. The sled needs snow that's firm already."
}

test "a right click doesn't steer" {
  tab = open_game()
  tab.right_click(css("canvas"))
  expect figures(tab) == "Moves 0, Par 6, Sun E 6 am"
}

test "dragging the sun shows the snow to come, until it's let go" {
  tab = open_game()
  point_at(tab, 5.6, 2.0)
  tab.pointer_down()
  point_at(tab, -1.6, 2.0)
  wait(2s)
  expect tab.texts(css(".forecast")) == ["In 4 moves if no crate is pushed"]
  expect suns_drawn(tab) == ["W"]
  five_wide.expect_ground(tab, [" TFF", "...tt", "S.oFH", "..t..", " TFF"])
  point_at(tab, 2.0, 5.6)
  wait(1s)
  expect five_wide.squares_with(tab, arrow_color).is_empty()
  tab.pointer_up()
  wait(2s)
  expect five_wide.squares_with(tab, arrow_color) == [(0, 1), (1, 2)]
  expect suns_drawn(tab) == ["E"] and figures(tab) == "Moves 0, Par 6, Sun E 6 am"
}

test "the sun goes back if its drag is interrupted, or another finger takes over" {
  tab = open_game()
  tab.finger_down(css("canvas"), 20.0, 400.0)
  expect tab.count(css(".forecast")) == 1
  if each(true, false) {
    tab.cancel_touch()
  } else {
    tab.finger_down(css("canvas"), 450.0, 400.0, finger: 2)
  }

  expect tab.count(css(".forecast")) == 0
}

test "a double click on a valley in the list doesn't also make its first move" {
  tab = open_game()
  tab.click("Valleys")
  tab.double_click(css("dialog li:nth-child(4) button"))
  expect figures(tab) == "Moves 0, Par 7, Sun NW 9 pm"
}

test "a double click that closes the rules in the middle of a trip makes no move" {
  tab = open_game()
  drive(tab, "en")
  tab.click("How to play")
  tab.double_click("Close")
  expect figures(tab) == "Moves 2, Par 6, Sun S Noon"
}

test "the tap that reaches the hut doesn't also press the card that appears under it" {
  tab = open_game()
  tab.resize(740, 360)
  drive(tab, "neeee")
  (left, top) = five_wide.pixel(tab, 3.0, 4.7)
  tab.finger_down(css("canvas"), left, top)
  tab.finger_up()
  expect figures(tab) == "Moves 6, Par 6, Sun N Midnight"
}
