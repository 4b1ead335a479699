import test_tabs { css }
import ./list_helpers { choose_valley }
import ./play_helpers { drive, figures, open_game, report }

with test_tabs

test "each move counts, and eight of them take the sun right round" {
  tab = open_game()
  expect figures(tab) == "Moves 0, Par 6, Sun E 6 am"
  suns = ["SE 9 am", "S Noon", "SW 3 pm", "W 6 pm", "NW 9 pm", "N Midnight", "NE 3 am", "E 6 am"]
  for turn, key in ["d", "w", "d", "d", "s", "s", "a", "a"] {
    tab.press(key)
    expect figures(tab) == "Moves {turn + 1}, Par 6, Sun {suns[turn]}"
  }
}

test "a refused move says why, and costs nothing" {
  tab = open_game()
  expect report(tab) == "You can go north or east."
  drive(tab, "s")
  expect report(tab) == "That's slush. The sled needs snow that's firm already."
  drive(tab, "w")
  expect report(tab) == "There's no snow that way."
  drive(tab, "ee")
  expect report(tab) == "A boulder is in the way."
  expect figures(tab) == "Moves 1, Par 6, Sun SE 9 am"
}

test "a crate can't be pushed into the water" {
  tab = open_game()
  choose_valley(tab, 8)
  drive(tab, "ne")
  expect report(tab) == "The crate won't budge. It needs open snow behind it."
}

test "a stranded sled is told to undo, whatever it tries" {
  tab = open_game()
  drive(tab, "enewn")
  expect report(tab) == "Stranded! The sled has nowhere to go, so undo a move."
  tab.click("Undo")
  expect figures(tab) == "Moves 3, Par 6, Sun SW 3 pm"
}

test "a restart can be undone, even if it's pressed twice" {
  tab = open_game()
  expect tab.is_disabled("Undo") and tab.is_disabled("Restart")
  drive(tab, "ene")
  tab.click("Restart")
  tab.press("r")
  expect figures(tab) == "Moves 0, Par 6, Sun E 6 am"
  tab.press("z")
  expect figures(tab) == "Moves 3, Par 6, Sun SW 3 pm"
}

test "looking ahead is free, and a move is judged by the snow as it is now" {
  tab = open_game()
  tab.click("+7")
  tab.press("e")
  expect tab.texts(css(".forecast strong")) == ["In 7 moves"]
  for _ in 0..6 { tab.press("q") }
  expect tab.texts(css(".forecast strong")) == ["In 1 move"]

  // The square to the south will be firm then, but isn't yet.
  drive(tab, "s")
  expect tab.count(css(".forecast")) == 0
  expect figures(tab) == "Moves 0, Par 6, Sun E 6 am"
}

test "the rules open and close, and the keys work again afterward" {
  tab = open_game()
  tab.click("How to play")
  expect tab.has_text(css("dialog"), "Two turns of sun make slush.")
  expect tab.has_text(css("dialog"), "Look further ahead")
  tab.press("escape")
  drive(tab, "e")
  expect figures(tab) == "Moves 1, Par 6, Sun SE 9 am"
}

test "the picture is described in words" {
  tab = open_game()
  drive(tab, "en")
  expect tab.name_of(css("canvas"))
    == "The sun is in the south. From the sled: spruce 1 north, "
      + "boulder 1 east and 1 south, hut 3 east and 1 south, spruce 3 south. "
      + "Shaded snow: here; 1 east; 1 south; 2 south; 3 east. "
      + "Thawing snow: 2 east; 2 south and 1 west. "
      + "The valley reaches 1 north, 3 east, 3 south and 1 west. Bare ground: "
      + "1 north and 1 west; 1 north and 3 east; 3 south and 1 west; 3 east and 3 south. "
      + "Every other square within that reach is slush."
}

test "the description gives the snow that's shown, now or looking ahead" {
  ground = "The valley reaches 2 north, 4 east and 2 south, and no farther west. "
    + "Bare ground: 2 north; 2 south; 2 north and 4 east; 4 east and 2 south. "
    + "Every other square within that reach is slush."
  tab = open_game()
  expect tab.name_of(css("canvas")).ends_with(
    "Shaded snow: 1 east; 3 east. "
      + "Thawing snow: 1 north; 1 east and 1 south; 3 east and 1 south. {ground}"
  )
  tab.click("+1")
  expect tab.name_of(css("canvas")).ends_with(
    "Shaded snow: 1 south; 1 north and 1 east; 1 north and 3 east. "
      + "Thawing snow: 1 east; 3 east. {ground}"
  )
}

test "the description counts the valley's reach and its bare ground from the sled" {
  tab = open_game()
  expect tab.name_of(css("canvas")).contains(
    "The valley reaches 2 north, 4 east and 2 south, and no farther west. "
      + "Bare ground: 2 north; 2 south; 2 north and 4 east; 4 east and 2 south. "
  )
  drive(tab, "e")
  expect tab.name_of(css("canvas")).contains(
    "The valley reaches 2 north, 3 east, 2 south and 1 west. Bare ground: "
      + "2 north and 1 west; 2 south and 1 west; 2 north and 3 east; 3 east and 2 south. "
  )
}

test "the page fits a phone, either way up" {
  tab = open_game()
  (width, height) = each((360, 740), (740, 360))
  tab.resize(width, height)
  box = tab.bounding_box(css("canvas"))
  expect not tab.overflows_horizontally(css("html"))
    and not tab.overflows_horizontally(css(".controls"))
  expect box.y + box.height <= F64(height) and min(box.width, box.height) >= 340.0
}

test "the whole panel fits a small laptop" {
  tab = open_game()
  tab.resize(1024, 640)
  legend = tab.bounding_box(css(".legend"))
  expect legend.y + legend.height <= 640.0
}

test "sound stays off after a reload" {
  tab = open_game()
  tab.click("Turn sound off")
  tab.reload()
  tab.click("Turn sound on")
  expect tab.is_visible("Turn sound off")
}

test "random use doesn't break the page" {
  set_time_limit(120s)
  open_game().run_random_steps(60)
}

test "keys don't steer behind a dialog, and choosing the open valley keeps its moves" {
  tab = open_game()
  drive(tab, "e")
  tab.click("Valleys")
  drive(tab, "n")
  tab.press("enter")
  expect tab.count(css("dialog")) == 0 and figures(tab) == "Moves 1, Par 6, Sun SE 9 am"
}
