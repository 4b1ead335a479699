import test_tabs { BrowserTab, css, wait }
import ./levels { levels }
import ./play_helpers { choose_valley, drive, figures, first_route, open_game }
import ./solver

with test_tabs

const windows = [(390, 800), (740, 360), (1280, 800)]

fn is_in_view(tab: BrowserTab, selector: Str, width: Int, height: Int) -> Bool {
  tab.bounding_boxes(css(selector)).all(box => {
    min(box.x, box.y) >= 0.0
      and box.x + box.width <= F64(width)
      and box.y + box.height <= F64(height)
  })
}

test "in every valley, the whole picture shows at the hut, beside the card and Undo" {
  set_time_limit(180s)
  (width, height) = each(windows)
  tab = open_game()
  tab.resize(width, height)
  tab.set_reduced_motion(true)
  for index, level in levels {
    choose_valley(tab, index + 1)
    var valley = level.start()
    while solver.hint([valley]) is some(:go(way, _)) {
      expect valley.move(way)
      drive(tab, way.name[..1])
    }

    expect not tab.bounding_box(css(".arrival")).overlaps(tab.bounding_box(css("canvas")))
    for selector in ["canvas", ".arrival .stars", ".arrival button", ".actions button"] {
      expect is_in_view(tab, selector, width, height)
    }

    tab.click("Undo")
    expect figures(tab).starts_with("Moves {level.par - 1},") and tab.count(css(".arrival")) == 0
  }
}

test "the card comes into view if the panel had been scrolled away" {
  tab = open_game()
  tab.resize(740, 360)
  tab.scroll_by(css(".note"), 0.0, 1000.0)
  wait(1s)
  expect not is_in_view(tab, ".figures", 740, 360)
  drive(tab, first_route)
  wait(1s)
  expect is_in_view(tab, ".arrival .stars, .arrival button", 740, 360)
}

test "on a short phone, the page scrolls only as far as the card needs" {
  tab = open_game()
  tab.resize(360, 560)
  drive(tab, first_route)
  wait(1s)
  expect is_in_view(tab, "canvas, .arrival .stars, .arrival button", 360, 560)
  expect tab.is_focused("Next valley")
}
