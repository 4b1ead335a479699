import test_tabs { BrowserTab, css, wait }
import ./levels { levels }
import ./list_helpers { choose_valley }
import ./play_helpers { drive, figures, first_route, open_game, open_still }
import ./solver
import ./window_helpers { is_in_view, usual_sizes }

with test_tabs

test "in every valley, the whole picture shows at the hut, beside the card and Undo" {
  set_time_limit(180s)
  size = each(usual_sizes)
  tab = open_still(size: size)
  for index, level in levels {
    choose_valley(tab, index + 1)
    var valley = level.start()
    while solver.hint([valley]) is some(:go(way, _)) {
      expect valley.move(way)
      drive(tab, way.name[..1])
    }

    expect not tab.bounding_box(css(".arrival")).overlaps(tab.bounding_box(css("canvas")))
    for selector in ["canvas", ".arrival .stars", ".arrival button", ".actions button"] {
      expect is_in_view(tab, css(selector), size)
    }

    tab.click("Undo")
    expect figures(tab).starts_with("Moves {level.par - 1},") and tab.count(css(".arrival")) == 0
  }
}

test "the card comes into view if the panel had been scrolled away" {
  tab = open_game()
  tab.resize(740, 360)
  tab.scroll_by(css(".note"), 0.0, 1000.0)
  wait(1s)
  expect not is_in_view(tab, css(".figures"), (740, 360))
  drive(tab, first_route)
  wait(1s)
  expect is_in_view(tab, css(".arrival .stars, .arrival button"), (740, 360))
}

test "on a short phone, the page scrolls only as far as the card needs" {
  tab = open_game()
  tab.resize(360, 560)
  drive(tab, first_route)
  wait(1s)
  expect is_in_view(tab, css("canvas, .arrival .stars, .arrival button"), (360, 560))
  expect tab.is_focused("Next valley")
}

fn arrival(tab: BrowserTab) -> List<Text> {
  [tab.name_of(css(".arrival .stars"))] + tab.texts(css(".arrival h2, .arrival p"))
}

test "arriving in par earns three stars, and Enter goes on to the next valley" {
  tab = open_game()
  drive(tab, first_route + "w")
  expect arrival(tab) == ["3 of 3 stars", "Home in 6 moves", "There's no shorter way."]
  tab.press("enter")
  expect tab.is_visible("Stepping Stones") and tab.is_disabled("Undo")
  expect figures(tab) == "Moves 0, Par 9, Sun NE 3 am"
}

test "a longer trip earns fewer stars, and doesn't spoil the best" {
  tab = open_game()
  drive(tab, first_route)
  tab.click("Play again")
  drive(tab, "eneesswwnneese")
  expect arrival(tab)
    == ["2 of 3 stars", "Home in 14 moves", "There's a way that's 8 moves shorter."]
  expect tab.count(css(".arrival .earned")) == 2
  tab.reload()
  tab.click("Valleys")
  expect tab.count(css("dialog .earned")) == 3
  expect tab.texts(css("dialog small"))[..2] == ["Best 6 · Par 6", "Par 9"]
  expect tab.texts(css(".total")) == ["3 of 36 stars"]
}

test "more than eight moves over par earns one star" {
  tab = open_game()
  drive(tab, "eneessww" + "nneessww" + "nneese")
  expect arrival(tab)
    == ["1 of 3 stars", "Home in 22 moves", "There's a way that's 16 moves shorter."]
  tab.click("Valleys")
  expect tab.texts(css("dialog small")).first() == "Best 22 · Par 6"
  expect tab.texts(css(".total")) == ["1 of 36 stars"]
}

test "the last valley ends with the total, and leads back to the list" {
  tab = open_game()
  choose_valley(tab, 12)
  drive(tab, "nnenwwnwewwswneeeswnwwseeeesennnnnwn")
  expect tab.is_visible("That was the last valley. You have 3 of 36 stars.")
  tab.click("All valleys")
  expect tab.texts(css("dialog small")).last() == "Best 36 · Par 36"
}
