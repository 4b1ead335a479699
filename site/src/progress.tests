// The bests and the trips that one tab saves, and what it makes of those that it finds.
import test_tabs { css }
import ./list_helpers { choose_valley, crossed }
import ./play_helpers { drive, figures, first_route, open_game }
import ./storage_helpers { Form, saved_keys }

with test_tabs

test "a saved game is followed only as far as it keeps the rules" {
  (course, route, expected) = each(
    ("Follow the Shade", "een", "Moves 1, Par 6, Sun SE 9 am"),
    ("Atlantis", "e", "Moves 0, Par 6, Sun E 6 am"),
  )
  tab = open_game()
  each(Form.all).store_bookmark(tab, course, route)
  tab.reload()
  expect figures(tab) == expected
}

test "the least of a valley's saved bests counts, unless it's below par" {
  tab = open_game()
  tab.store(:local, "trip/Follow the Shade", `["east","east","north"]`)
  for moves in [5, 14, 22] { tab.store(:local, "best/{moves}/Follow the Shade", "") }

  tab.reload()
  expect figures(tab) == "Moves 1, Par 6, Sun SE 9 am"
  expect crossed(tab) == ["1. Follow the Shade Best 14 · Par 6 1 move under way"]
  tab.click("Valleys")
  expect tab.texts(css(".total")) == ["2 of 36 stars"]
}

test "a saved game that can't be read opens the first valley afresh" {
  tab = open_game()
  match each(Form.all) {
    :current => for key in ["open", "trip/Follow the Shade"] { tab.store(:local, key, "nonsense") }
    :earlier => tab.store(:local, "bookmark", "nonsense")
  }

  tab.reload()
  expect figures(tab) == "Moves 0, Par 6, Sun E 6 am"
}

test "a score is saved only at the hut, beside the others, and leaves out moves taken back" {
  tab = open_game()
  each(Form.all).store_bests(tab, [("Follow the Shade", "14")])
  (others, earlier_scores) = (saved_keys(tab, "best/"), tab.stored(:local, "scores"))
  choose_valley(tab, 4)
  drive(tab, "ee")
  tab.click("Restart")
  drive(tab, "weeeee")
  tab.click("Undo")
  drive(tab, "ne")
  tab.click("Hint")
  tab.click("+1")
  expect saved_keys(tab, "best/") == others
  drive(tab, "n")
  expect saved_keys(tab, "best/") == others + ["best/7/The Ferry"]
  for key in ["z", "r", "z"] { tab.press(key) }
  choose_valley(tab, 2)
  expect saved_keys(tab, "best/") == others + ["best/7/The Ferry"]
    and tab.stored(:local, "scores") == earlier_scores
  expect crossed(tab)
    == ["1. Follow the Shade Best 14 · Par 6", "4. The Ferry Best 7 · Par 7 6 moves under way"]
}

test "a shorter trip replaces the best" {
  tab = open_game()
  drive(tab, "eneesswwnneese")
  choose_valley(tab, 1)
  drive(tab, first_route)
  tab.click("Valleys")
  expect tab.texts(css("dialog small")).first() == "Best 6 · Par 6"
}

test "a reload finds the trip as the last action left it" {
  (keys, expected) = each(
    ("z", "Moves 3, Par 6, Sun SW 3 pm"),
    ("r", "Moves 0, Par 6, Sun E 6 am"),
    ("h h", "Moves 3, Par 6, Sun SW 3 pm"),
    ("e e h", "Moves 4, Par 6, Sun W 6 pm"),
  )
  tab = open_game()
  drive(tab, "enew")
  for key in keys.words() { tab.press(key) }
  tab.reload()
  expect figures(tab) == expected
}

test "undo and restart stay in a newly opened valley, and so does a reload" {
  tab = open_game()
  drive(tab, "en")
  choose_valley(tab, 4)
  if each(false, true) { tab.reload() }
  tab.press("z")
  expect figures(tab) == "Moves 0, Par 7, Sun NW 9 pm"
  drive(tab, "ee")
  tab.press("r")
  expect figures(tab) == "Moves 0, Par 7, Sun NW 9 pm"
}

test "looking at another valley keeps the trip, and Undo then takes its moves back" {
  tab = open_game()
  drive(tab, "ene")
  choose_valley(tab, 4)
  drive(tab, "ee")
  tab.reload()
  expect figures(tab) == "Moves 2, Par 7, Sun NE 3 am"
  choose_valley(tab, 1)
  expect figures(tab) == "Moves 3, Par 6, Sun SW 3 pm"
  tab.click("Undo")
  expect figures(tab) == "Moves 2, Par 6, Sun S Noon"
}

test "a trip or a bookmark that can't be read costs no other valley its trip" {
  set_time_limit(120s)
  form = each(Form.all)
  sound = if form == :earlier {
    `{"level":"Stepping Stones","route":["east","east"]}`
  } else {
    `["east","east"]`
  }

  damaged = each(sound.replace("east", "up"), sound[..sound.size - 11], "null")
  tab = open_game()
  if form == :earlier {
    first = `{"level":"Follow the Shade","route":["east","north","east"]}`
    last = `{"level":"The Ferry","route":["east","east"]}`
    tab.store(:local, "routes", "{first}\n{damaged}\n{last}")
    tab.store(:local, "bookmark", damaged)
  } else {
    drive(tab, "ene")
    for number in [2, 4] {
      choose_valley(tab, number)
      drive(tab, "ee")
    }

    expect tab.stored(:local, "trip/Stepping Stones") == sound
    for key in ["trip/Stepping Stones", "open"] { tab.store(:local, key, damaged) }
  }

  tab.reload()
  expect figures(tab) == "Moves 3, Par 6, Sun SW 3 pm"
  choose_valley(tab, 2)
  expect figures(tab) == "Moves 0, Par 9, Sun NE 3 am"
  choose_valley(tab, 4)
  expect figures(tab) == "Moves 2, Par 7, Sun NE 3 am"
}

test "a bad best counts as no score for its valley alone, until the next arrival there" {
  bad = each("-5", "5", "6.5", `"six"`)
  tab = open_game()
  each(Form.all).store_bests(tab, [("Follow the Shade", bad), ("The Ferry", "7")])
  tab.reload()
  tab.click("Valleys")
  expect tab.texts(css("dialog small"))[..4] == ["Par 6", "Par 9", "Par 10", "Best 7 · Par 7"]
  expect tab.name_of(css("dialog li:first-child .stars")) == "0 of 3 stars"
  expect tab.texts(css(".total")) == ["3 of 36 stars"]
  tab.press("escape")
  drive(tab, first_route)
  tab.reload()
  tab.click("Valleys")
  expect tab.texts(css("dialog small", showing: "Best")) == ["Best 6 · Par 6", "Best 7 · Par 7"]
  expect tab.texts(css(".total")) == ["6 of 36 stars"]
}
