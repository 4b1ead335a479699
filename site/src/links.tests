import test_tabs { BrowserTab, becomes_true, css, wait }
import ./drawing_helpers { big, small }
import ./list_helpers { cards, choose_valley }
import ./play_helpers { drive, figures, heading, open_game, open_link, reload, report }
import ./storage_helpers { all_saved, saved_keys }

with test_tabs

test "a link that can't be opened says why, and changes nothing saved" {
  set_time_limit(120s)
  tab = open_game()
  drive(tab, "e")
  before = all_saved(tab)
  for (query, reason) in [
    ("valley={small}&sun=w", "No way to the hut"),
    ("valley={small}&sun=up", "Its sun isn't one of n, ne, e, se, s, sw, w and nw"),
    ("valley={small}", "It doesn't say where the sun starts"),
    ("valley=soo&sun=n", "The hut is missing"),
    ("valley=ssh&sun=n", "It has more than one sled"),
    ("valley=sqh&sun=n", "Its drawing has a letter that isn't one of o, x, w, b, c, t, h and s"),
    ("valley=shoooooooo&sun=n", "Its drawing is larger than nine rows of nine letters"),
    ("valley={big.replace("hoo", "hwo")}&sun=n", "Too tangled to check"),
    ("sun=n", "The sled and the hut are missing"),
  ] {
    open_link(tab, query)
    expect tab.is_visible("That link can't be opened. {reason}.")
    expect heading(tab) == "Follow the Shade" and figures(tab) == "Moves 1, Par 6, Sun SE 9 am"
    expect all_saved(tab) == before and tab.address() == "/"
  }
}

test "a link in capitals is refused, and an address with only a name isn't a link" {
  set_time_limit(120s)
  (query, reason) = each<(Text, Text?)>(
    ("valley=SH&sun=n", "Its drawing has a letter that isn't one of o, x, w, b, c, t, h and s"),
    ("valley=sh&sun=N", "Its sun isn't one of n, ne, e, se, s, sw, w and nw"),
    ("name=A", none),
  )
  tab = open_game()
  drive(tab, "e")
  open_link(tab, query)
  if reason is some(given) {
    expect tab.is_visible("That link can't be opened. {given}.")
  } else {
    expect not tab.has_text(css("body"), "That link") and tab.address() == "/?name=A"
  }

  expect heading(tab) == "Follow the Shade" and figures(tab) == "Moves 1, Par 6, Sun SE 9 am"
  expect cards(tab).is_empty()
}

test "a bad link leaves a made valley open, with its trip" {
  tab = open_game()
  open_link(tab, "valley={small}&sun=n&name=Mine")
  drive(tab, "e")
  open_link(tab, "valley={small}&sun=w")
  expect heading(tab) == "Mine" and figures(tab) == "Moves 1, Par 8, Sun NE 3 am"
}

test "the smallest link opens an unnamed valley, whose card offers the list" {
  tab = open_game()
  open_link(tab, "valley=sh&sun=n")
  expect heading(tab) == "Unnamed valley" and figures(tab) == "Moves 0, Par 1, Sun N Midnight"
  drive(tab, "e")
  expect tab.texts(css(".arrival h2, .arrival p")) == ["Home in 1 move", "There's no shorter way."]
  expect tab.texts(css(".arrival button")) == ["Play again", "All valleys"]
}

test "a link to a valley that's kept resumes it under its own name, and a reload forgets the link" {
  tab = open_game()
  open_link(tab, "valley={small}&sun=se&name=The%20Ferry")
  drive(tab, "en")
  before = all_saved(tab)
  open_link(tab, "valley=xxx-xxtoo-xooooo-xsoboh-xooooo-xxtoo&sun=se&name=Other")
  expect heading(tab) == "The Ferry" and figures(tab) == "Moves 2, Par 6, Sun SW 3 pm"
  expect saved_keys(tab, "card/") == ["card/made/se/{small}"] and all_saved(tab) == before
  reload(tab)
  tab.click("Undo")
  expect heading(tab) == "The Ferry" and figures(tab) == "Moves 1, Par 6, Sun S Noon"
  choose_valley(tab, 2)
  reload(tab)
  expect heading(tab) == "Stepping Stones"
}

test "a made valley with the first one's name and drawing has a trip of its own" {
  tab = open_game()
  drive(tab, "ene")
  open_link(tab, "valley={small}&sun=e&name=Follow%20the%20Shade")
  expect figures(tab) == "Moves 0, Par 6, Sun E 6 am"
  drive(tab, "n")
  choose_valley(tab, 1)
  expect figures(tab) == "Moves 3, Par 6, Sun SW 3 pm"
}

test "a hint in a tangled valley leads the way, or says that it can't tell" {
  set_time_limit(120s)
  tab = open_game()
  open_link(tab, "valley={big}&sun=n")
  expect figures(tab) == "Moves 0, Par 8, Sun N Midnight"
  drive(tab, "w")
  tab.click("Hint")
  expect becomes_true(10s, () => report(tab) == "The hint can't tell. It's too tangled from here.")
  tab.press("z")
  tab.press("h")
  expect becomes_true(10s, () => report(tab) == "Go south. The hut is 8 moves away.")
  drive(tab, "swwnewww")
  expect tab.is_visible("Home in 8 moves")
}

test "a hint that's still being sought is dropped when the sled moves" {
  tab = open_game()
  open_link(tab, "valley={small}&sun=e")
  tab.press("h")
  expect report(tab) == "Looking for a way…"
  drive(tab, "e")
  wait(1s)
  expect report(tab).starts_with("You can go")
}

test "at a made valley's dead end, the hint's button keeps the focus and offers to go back" {
  tab = open_game()
  open_link(tab, "valley={small}&sun=e")
  drive(tab, "enew")
  tab.press_in("Hint", "enter")
  wait(1s)
  expect report(tab) == "There's no way to the hut from here. Go back 1 move."
  expect tab.is_focused("Go back")
  tab.press("enter")
  expect figures(tab) == "Moves 3, Par 6, Sun SW 3 pm"
}

test "no key steers while a valley is being checked" {
  tab = open_game()
  drive(tab, "e")
  tab.visit("/?valley={small}&sun=n")
  expect tab.count(css(".opening")) == 1
  drive(tab, "n")
  wait(1s)
  expect figures(tab) == "Moves 0, Par 8, Sun N Midnight"
  choose_valley(tab, 1)
  expect figures(tab) == "Moves 1, Par 6, Sun SE 9 am"
}
