import test_tabs { BrowserTab, TestColor, css, wait }
import ./canvas_helpers { Framing, suns_drawn }
import ./maker_helpers { copy_open_valley, count_of, mark_at, open_maker, square, verdict }
import ./play_helpers { figures, open_game }
import ./pointer_helpers { Device, Spot }
import ./window_helpers { usual_sizes }

with test_tabs

const whole_grid = Framing { middle: 4.0, radius: 6.507 }

// The middles of these squares, which may be off the grid.
fn middles(tab: BrowserTab, places: [(Int, Int)]) -> List<Spot> {
  size = tab.bounding_box(css("#board")).width / 9.0
  places.map(((x, y)) => {
    Spot { target: css("#board"), left: (F64(x) + 0.5) * size, top: (F64(y) + 0.5) * size }
  })
}

fn open_copy() -> BrowserTab {
  tab = open_game()
  copy_open_valley(tab)
  wait(1s)
  tab
}

test "a stroke paints every square that it crosses, and one Undo takes it all back" {
  tab = open_copy()
  tab.click("Water")
  each(Device.mouse, Device.finger).stroke(tab, middles(tab, [(3, 3), (5, 3)]))
  expect count_of(tab, "Water") == 3 and mark_at(tab, 4, 3) == "Water"
  expect verdict(tab) == "No way to the hut"
  tab.click("Undo")
  expect count_of(tab, "Water") == 0 and verdict(tab) == "Par 6"
  tab.click(square(2, 4))
  expect verdict(tab) == "The sled is missing"
}

test "a stroke paints nothing while it's off the grid" {
  tab = open_copy()
  tab.click("Crate")
  Device.mouse.stroke(tab, middles(tab, [(1, 0), (-2, 0), (-2, 8), (0, 8)]))
  expect count_of(tab, "Crate") == 3 and mark_at(tab, 0, 8) == "Crate"
}

test "dragging the sled moves it, and harms nothing on the way" {
  tab = open_copy()
  tab.click("Sled")
  Device.mouse.stroke(tab, middles(tab, [(2, 4), (7, 4)]))
  expect List.filled_by(6, x => mark_at(tab, x + 2, 4))
    == ["Snow", "Snow", "Boulder", "Snow", "Hut", "Sled"]
}

test "a stroke is dropped if it's interrupted, a second finger lands, or Z is pressed" {
  tab = open_copy()
  tab.click("Water")
  Device.finger.hold(tab, middles(tab, [(3, 3), (5, 3)]))
  expect count_of(tab, "Water") == 3
  match each("interrupted", "second on the squares", "second elsewhere", "undone") {
    "interrupted" => tab.cancel_touch()
    "undone" => {
      tab.press("z")
      tab.finger_up()
    }
    where_it_lands => {
      target = if where_it_lands == "second elsewhere" { css("h1") } else { css("#board") }
      tab.finger_down(target, 10.0, 10.0, finger: 2)
      tab.finger_move(css("#board"), 200.0, 200.0)
      for finger in [2, 1] { tab.finger_up(finger: finger) }
    }
  }

  expect count_of(tab, "Water") == 0 and verdict(tab) == "Par 6"
}

test "neither a right click nor the second half of a double click on Make a valley paints" {
  tab = open_game()
  tab.resize(740, 360)
  tab.click("Valleys")
  button = tab.bounding_box("Make a valley")
  tab.double_click("Make a valley")
  expect button.overlaps(tab.bounding_box(css("#board")))
  wait(1s)
  tab.right_click(square(4, 4))
  expect count_of(tab, "Snow") == 81
}

test "the keyboard alone makes a valley, and saves it" {
  tab = open_game()
  open_maker(tab)

  // Back, the squares, the two fresh starts, the brushes, the suns and the name are in that order.
  to_brushes = "tab tab tab"
  to_squares = "shift+tab shift+tab shift+tab"
  keys = "tab tab {to_brushes} right {to_squares} end right space "
    + "{to_brushes} right {to_squares} left enter {to_brushes} tab left left tab"
  for key in keys.words() { tab.press(key) }

  expect mark_at(tab, 8, 4) == "Hut" and mark_at(tab, 7, 4) == "Sled" and verdict(tab) == "Par 1"
  expect tab.is_focused("Name")
  tab.press("enter")
  expect figures(tab) == "Moves 0, Par 1, Sun N Midnight"
}

test "the picture shows the sun, the shade and the snow that play would start with" {
  tab = open_copy()
  tab.click("SE")
  wait(1s)
  expect suns_drawn(tab) == ["SE"] and whole_grid.has_sled(tab, 2, 4)
  maker_helpers.paint(tab, "Water", 2, 4)
  wait(1s)
  whole_grid.expect_ground(tab, ["", "", "   T..", "  .F.F.", "  ~totH", "  F....", "   T.."])
  expect not whole_grid.has_sled(tab, 2, 4)
  expect tab.name_of(css("canvas")).ends_with(
    "Shaded snow: row 4, columns 4, 6; row 6, column 3. "
      + "Thawing snow: row 5, columns 4, 6. The rest is slush."
  )
}

test "each square lies over its place in the picture, whatever the window" {
  (width, height) = each(usual_sizes)
  tab = open_copy()
  tab.resize(width, height)
  tab.click("Sled")
  for (x, y) in [(0, 0), (8, 8)] {
    tab.click(square(x, y))
    wait(1s)
    (box, canvas) = (tab.bounding_box(square(x, y)), tab.bounding_box(css("canvas")))
    (left, top) = (box.x - canvas.x + box.width / 2.0, box.y - canvas.y + box.height * 0.47)
    expect tab.color_at(css("canvas"), left, top) == TestColor { r: 29, g: 42, b: 92, a: 255 }
  }
}

test "random use doesn't break the maker" {
  set_time_limit(120s)
  open_copy().run_random_steps(40)
}
