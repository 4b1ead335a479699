import test_tabs { css, wait }
import ./levels { levels }
import ./list_helpers { choose_valley }
import ./play_helpers { drive, figures, first_route, open_game, open_still }
import ./solver
import ./window_helpers { is_in_view, usual_sizes }

with test_tabs

test "in every valley, the whole picture shows at the hut, beside the card and Undo" {
  set_time_limit(180s)
  size = each(usual_sizes)
  tab = open_still(size: size)
  for index, level in levels {
    choose_valley(tab, index + 1)
    var valley = level.start()
    while solver.hint([valley]) is some(:go(way, _)) {
      expect valley.move(way)
      drive(tab, way.name[..1])
    }

    expect not tab.bounding_box(css(".arrival")).overlaps(tab.bounding_box(css("canvas")))
    for selector in ["canvas", ".arrival .stars", ".arrival button", ".actions button"] {
      expect is_in_view(tab, css(selector), size)
    }

    tab.click("Undo")
    expect figures(tab).starts_with("Moves {level.par - 1},") and tab.count(css(".arrival")) == 0
  }
}

test "the card comes into view if the panel had been scrolled away" {
  tab = open_game()
  tab.resize(740, 360)
  tab.scroll_by(css(".note"), 0.0, 1000.0)
  wait(1s)
  expect not is_in_view(tab, css(".figures"), (740, 360))
  drive(tab, first_route)
  wait(1s)
  expect is_in_view(tab, css(".arrival .stars, .arrival button"), (740, 360))
}

test "on a short phone, the page scrolls only as far as the card needs" {
  tab = open_game()
  tab.resize(360, 560)
  drive(tab, first_route)
  wait(1s)
  expect is_in_view(tab, css("canvas, .arrival .stars, .arrival button"), (360, 560))
  expect tab.is_focused("Next valley")
}
