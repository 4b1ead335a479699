import test_tabs { BrowserTab, css, wait }
import ./canvas_helpers { arrow_color, five_wide, seven_wide, suns_drawn }
import ./list_helpers { choose_valley }
import ./play_helpers { drive, figures, open_game, open_still, report }
import ./pointer_helpers { Device, Spot }
import ./window_helpers { desktop, phone }

with test_tabs

fn point_at(tab: BrowserTab, x: F64, y: F64) {
  (left, top) = five_wide.pixel(tab, x, y)
  tab.point_at(css("canvas"), left, top)
}

fn click_at(tab: BrowserTab, x: F64, y: F64) {
  (left, top) = five_wide.pixel(tab, x, y)
  Device.mouse.press(tab, Spot { target: css("canvas"), left, top })
}

test "clicking each square in turn reaches the hut, and a double click moves once" {
  tab = open_game()
  for (x, y) in [(1.0, 2.0), (1.3, 1.3), (2.0, 1.0), (3.0, 1.0), (2.7, 2.0)] {
    click_at(tab, x, y)
    click_at(tab, x, y)
  }

  click_at(tab, 4.0, 2.0)
  expect figures(tab) == "Moves 6, Par 6, Sun N Midnight"
  expect report(tab) == "You're at the hut."
}

test "a swipe steers along itself, unless it's interrupted" {
  tab = open_game()
  tab.resize(390, 800)
  tab.finger_down(css("canvas"), 200.0, 250.0)
  tab.finger_move(css("canvas"), 205.0, 150.0)
  tab.cancel_touch()
  expect figures(tab) == "Moves 0, Par 6, Sun E 6 am"
  tab.finger_down(css("canvas"), 200.0, 150.0)
  tab.finger_move(css("canvas"), 205.0, 250.0)
  tab.finger_up()
  expect report(tab) == "That's slush. The sled needs snow that's firm already."
}

test "a right click doesn't steer" {
  tab = open_game()
  tab.right_click(css("canvas"))
  expect figures(tab) == "Moves 0, Par 6, Sun E 6 am"
}

test "dragging the sun shows the snow to come, until it's let go" {
  tab = open_game()
  point_at(tab, 5.6, 2.0)
  tab.pointer_down()
  point_at(tab, -1.6, 2.0)
  wait(2s)
  expect tab.texts(css(".forecast")) == ["In 4 moves if no crate is pushed"]
  expect suns_drawn(tab) == ["W"]
  five_wide.expect_ground(tab, [" TFF", "...tt", "S.oFH", "..t..", " TFF"])
  point_at(tab, 2.0, 5.6)
  wait(1s)
  expect five_wide.squares_with(tab, arrow_color).is_empty()
  tab.pointer_up()
  wait(2s)
  expect five_wide.squares_with(tab, arrow_color) == [(0, 1), (1, 2)]
  expect suns_drawn(tab) == ["E"] and figures(tab) == "Moves 0, Par 6, Sun E 6 am"
}

test "the sun goes back if its drag is interrupted, or another finger lands" {
  tab = open_game()
  tab.finger_down(css("canvas"), 20.0, 400.0)
  expect tab.count(css(".forecast")) == 1
  if each(true, false) {
    tab.cancel_touch()
  } else {
    tab.finger_down(css("canvas"), 450.0, 400.0, finger: 2)
  }

  expect tab.count(css(".forecast")) == 0
}

test "a double click on a valley in the list doesn't also make its first move" {
  tab = open_game()
  tab.click("Valleys")
  tab.double_click(css("dialog li:nth-child(4) button"))
  expect figures(tab) == "Moves 0, Par 7, Sun NW 9 pm"
}

test "a double click that closes the rules in the middle of a trip makes no move" {
  tab = open_game()
  drive(tab, "en")
  tab.click("How to play")
  tab.double_click("Close")
  expect figures(tab) == "Moves 2, Par 6, Sun S Noon"
}

test "the tap that reaches the hut doesn't also press the card" {
  tab = open_game()
  tab.resize(740, 360)
  drive(tab, "neeee")
  (left, top) = five_wide.pixel(tab, 3.0, 4.7)
  tab.finger_down(css("canvas"), left, top)
  tab.finger_up()
  expect figures(tab) == "Moves 6, Par 6, Sun N Midnight"
}

// The point of a control that's nearest the valley's middle, and the point of the canvas under it.
// That has to be on the ground, where a press steers.
fn over_and_under(tab: BrowserTab, control: Str) -> (Spot, Spot) {
  (box, canvas) = (tab.bounding_box(control), tab.bounding_box(css("canvas")))
  (middle_x, middle_y) = (canvas.x + canvas.width / 2.0, canvas.y + canvas.height / 2.0)
  x = middle_x.clamp(box.x + 8.0, box.x + box.width - 8.0)
  y = middle_y.clamp(box.y + 8.0, box.y + box.height - 8.0)
  expect (x - middle_x).hypot(y - middle_y) < min(canvas.width, canvas.height) / 2.52
  over = Spot { target: control, left: x - box.x, top: y - box.y }
  (over, Spot { target: css("canvas"), left: x - canvas.x, top: y - canvas.y })
}

test "a double press on a control over the valley steers nothing, though a later press does" {
  set_time_limit(120s)
  (opener, control, expected) = each(
    ("How to play", "Close", "Moves 2, Par 6, Sun S Noon"),
    ("Valleys", css("dialog li:nth-child(4) button"), "Moves 0, Par 7, Sun NW 9 pm"),
  )
  device = each(Device.mouse, Device.finger)
  tab = open_still(size: desktop)
  drive(tab, "en")
  tab.click(opener)
  (over, under) = over_and_under(tab, control)
  device.double_press(tab, over, under)
  settled = (figures(tab), report(tab))
  expect settled.0 == expected and settled.1.starts_with("You can go")
  wait(1s)
  device.press(tab, under)
  expect (figures(tab), report(tab)) != settled
}

test "a single or double press that reaches the hut stops there" {
  set_time_limit(120s)
  tab = open_still(size: phone)
  drive(tab, "neeee")
  (left, top) = five_wide.pixel(tab, each(1.0, 3.0), 4.7)
  south = Spot { target: css("canvas"), left, top }
  device = each(Device.mouse, Device.finger)
  if each(false, true) { device.double_press(tab, south, south) } else { device.press(tab, south) }
  expect figures(tab) == "Moves 6, Par 6, Sun N Midnight"
}

test "quick presses on the valley all count, and a swipe counts once" {
  tab = open_still(size: desktop)
  choose_valley(tab, 4)
  wait(1s)
  (left, top) = seven_wide.pixel(tab, 6.0, 3.0)
  far_east = Spot { target: css("canvas"), left, top }
  each(Device.mouse, Device.finger).double_press(tab, far_east, far_east)
  expect figures(tab) == "Moves 2, Par 7, Sun NE 3 am"

  tab.point_at(css("canvas"), left, top)
  tab.pointer_down()
  tab.point_at(css("canvas"), left + 30.0, top)
  tab.pointer_up()
  expect figures(tab) == "Moves 3, Par 7, Sun E 6 am"
}

test "a pinch makes no move, whichever finger lifts first, and a short stroke then does" {
  tab = open_game()
  tab.resize(390, 800)
  tab.finger_down(css("canvas"), 170.0, 200.0)
  tab.finger_down(css("canvas"), 220.0, 200.0, finger: 2)
  tab.finger_move(css("canvas"), 120.0, 200.0)
  tab.finger_move(css("canvas"), 270.0, 200.0, finger: 2)
  for finger in each([1, 2], [2, 1]) { tab.finger_up(finger: finger) }
  expect figures(tab) == "Moves 0, Par 6, Sun E 6 am"
  tab.finger_down(css("canvas"), 170.0, 200.0)
  tab.finger_move(css("canvas"), 190.0, 200.0)
  tab.finger_up()
  expect figures(tab) == "Moves 1, Par 6, Sun SE 9 am"
  wait(2s)
  expect five_wide.has_sled(tab, 1, 2)
}

// Even a refused move would change the report.
fn is_untouched(tab: BrowserTab) -> Bool {
  figures(tab) == "Moves 0, Par 6, Sun E 6 am"
    and report(tab) == "You can go north or east."
    and tab.count(css(".forecast")) == 0
}

test "once two fingers are down anywhere, none steers or drags the sun until all have lifted" {
  set_time_limit(120s)
  ground = Spot { target: css("canvas"), left: 170.0, top: 200.0 }
  sky = Spot { target: css("canvas"), left: 20.0, top: 40.0 }
  panel = Spot { target: css(".actions"), left: 20.0, top: 8.0 }
  (first, second) = (each(ground, sky, panel), each(ground, sky, panel))
  tab = open_still(size: phone)
  spots = [first, Spot { ..second, top: second.top + 30.0 }]
  for lifted in [1, 2] {
    for index, spot in spots { spot.touch(tab, finger: index + 1) }
    for index, spot in spots { spot.slide_east(tab, 40.0, finger: index + 1) }
    expect is_untouched(tab)
    tab.finger_up(finger: lifted)

    // That finger comes back to tap, to swipe and to drag the sun, while the other stays down.
    for (spot, pixels) in [(ground, 0.0), (ground, 40.0), (sky, 40.0)] {
      spot.touch(tab, finger: lifted)
      spot.slide_east(tab, pixels, finger: lifted)
      expect is_untouched(tab)
      tab.finger_up(finger: lifted)
    }

    tab.finger_up(finger: 3 - lifted)
    expect is_untouched(tab)
  }

  ground.touch(tab)
  ground.slide_east(tab, 40.0)
  tab.finger_up()
  expect figures(tab) == "Moves 1, Par 6, Sun SE 9 am"
}

test "a finger's stroke on the ground makes one move, however far, slow or winding it is" {
  set_time_limit(120s)
  (detour, held) = each((0.0, 0s), (60.0, 0s), (0.0, 2s))
  tab = open_still(size: phone)

  // The crate can go east twice, so a stroke that counted as both a tap and a swipe would show.
  choose_valley(tab, 4)
  wait(1s)
  (left, top) = seven_wide.pixel(tab, 4.0, 3.0)
  start = Spot { target: css("canvas"), left, top }
  for pixels in 0..=33 by 3 {
    start.touch(tab)
    if detour > 0.0 { start.slide_east(tab, detour) }
    start.slide_east(tab, F64(pixels))
    wait(held)
    tab.finger_up()
    expect (pixels, figures(tab)) == (pixels, "Moves 1, Par 7, Sun N Midnight")
    tab.press("z")
  }
}

test "a stroke that's too long for a tap steers along itself, and a shorter one toward itself" {
  (pixels, expected) = each((12.0, "You can go north."), (20.0, "There's no snow that way."))
  tab = open_game()
  tab.resize(390, 800)
  tab.finger_down(css("canvas"), 170.0, 200.0)
  tab.finger_move(css("canvas"), 170.0 - pixels, 200.0)
  tab.finger_up()
  expect report(tab) == expected
}

test "a single or double press doesn't reach a button that its move scrolls under it" {
  tab = open_game()
  tab.resize(320, 470)
  drive(tab, "neeee")
  (left, top) = five_wide.pixel(tab, 2.5, 4.9)
  south = Spot { target: css("canvas"), left, top }
  in_window = tab.bounding_box(css("canvas")).y + top
  if each(Device.mouse, Device.finger) == :mouse {
    Device.mouse.double_press(tab, south, south)
  } else {
    Device.finger.press(tab, south)
    box = tab.bounding_box("Next valley")
    Device.finger.press(tab, Spot {
      target: "Next valley",
      left: left - box.x,
      top: in_window - box.y,
    })
  }

  expect figures(tab) == "Moves 6, Par 6, Sun N Midnight"
}
