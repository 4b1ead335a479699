import test_tabs { css, open_tab, wait }
import ./drawing_helpers { big, small }
import ./list_helpers { my_valleys }
import ./maker_helpers {
  copy_open_valley, count_of, mark_at, open_maker, paint, save_as, square, verdict, verdict_now,
}
import ./play_helpers { drive, figures, heading, open_game, open_link, wait_for_valley }
import ./storage_helpers { all_saved, saved_keys }
import ./window_helpers { is_in_view, usual_sizes }

with test_tabs

// A copy of the first valley has its sled at (2, 4), its boulder at (4, 4) and its hut at (6, 4).

test "the verdict follows each change to a copy, which outlasts a reload and leaves the original" {
  set_time_limit(120s)
  tab = open_game()
  drive(tab, "e")
  copy_open_valley(tab)
  expect verdict(tab) == "Par 6" and mark_at(tab, 2, 4) == "Sled"
  tab.click("N")
  expect verdict(tab) == "Par 8" and tab.is_enabled("Save and play")
  tab.click("W")
  expect verdict(tab) == "No way to the hut" and tab.is_disabled("Save and play")
  tab.press_in("Name", "enter")
  tab.click("E")
  paint(tab, "Snow", 4, 4)
  expect verdict(tab) == "No way to the hut"
  tab.click("Undo")
  expect verdict(tab) == "Par 6"
  paint(tab, "Hut", 6, 3)
  expect verdict(tab) == "Par 5" and count_of(tab, "Hut") == 1 and mark_at(tab, 6, 4) == "Snow"
  tab.type("Name", "Nearly ")
  drawn = tab.name_of(css("canvas"))
  tab.reload()
  expect figures(tab) == "Moves 1, Par 6, Sun SE 9 am" and saved_keys(tab, "card/").is_empty()
  open_maker(tab)
  expect verdict(tab) == "Par 5" and tab.name_of(css("canvas")) == drawn
  expect tab.value("Name") == "Nearly " and tab.is_checked("E")
}

test "a first draft is all snow, and Undo takes back a fresh start or a change of sun" {
  tab = open_game()
  open_maker(tab)
  expect count_of(tab, "Snow") == 81 and tab.is_disabled("Undo")
  expect verdict(tab) == "The sled and the hut are missing"
  paint(tab, "Sled", 0, 0)
  tab.click("SW")
  tab.click("Start from snow")
  tab.click("Back")
  open_maker(tab)
  expect count_of(tab, "Snow") == 81 and tab.is_checked("E")
  tab.press("z")
  expect verdict(tab) == "The hut is missing" and tab.is_checked("SW")
  tab.press("z")
  expect mark_at(tab, 0, 0) == "Sled" and tab.is_checked("E")
}

test "a tangled drawing gets its verdict, and one that's undone first never shows" {
  set_time_limit(120s)
  tab = open_game()
  open_link(tab, "valley={big}&sun=n")
  copy_open_valley(tab)
  expect verdict(tab) == "Par 8"
  paint(tab, "Water", 1, 0)

  // By now the search has begun.
  wait(105ms)
  expect verdict_now(tab) == "Checking…" and tab.is_disabled("Save and play")
  tab.press("z")
  always(() => verdict_now(tab) == "Par 8", () => wait(10s))
  tab.click(square(1, 0))
  expect verdict(tab) == "Too tangled to check" and tab.is_disabled("Save and play")
}

test "saving a valley again renames it, and saving a changed copy leaves the original" {
  set_time_limit(120s)
  tab = open_game()
  copy_open_valley(tab)
  save_as(tab, "")
  expect heading(tab) == "Unnamed valley" and figures(tab) == "Moves 0, Par 6, Sun E 6 am"
  drive(tab, "eneese")
  tab.click("Play again")
  drive(tab, "en")
  open_maker(tab)
  save_as(tab, "First")
  expect heading(tab) == "First" and figures(tab) == "Moves 2, Par 6, Sun S Noon"
  open_maker(tab)
  tab.click("Start from snow")
  tab.click("Copy open valley")
  expect tab.value("Name") == "First"
  paint(tab, "Hut", 6, 3)
  save_as(tab, "Second")
  open_link(tab, "valley={small}&sun=e")
  tab.click("Valleys")
  expect my_valleys(tab) == ["First Best 6 · Par 6 2 moves under way", "Second Par 5"]
  expect tab.texts(css(".total")) == ["0 of 36 stars"]
}

test "the name stops at 30 characters" {
  tab = open_game()
  open_maker(tab)
  for extra in ["", "more"] {
    tab.type("Name", "🛷".repeat(30) + extra)
    expect tab.value("Name") == "🛷".repeat(30)
  }
}

test "no key in the maker steers, restarts or undoes the trip" {
  tab = open_game()
  drive(tab, "ene")
  saved = all_saved(tab).filter((key, _) => key != "draft")
  open_maker(tab)
  for target in [css("h1"), square(4, 4), "Name", "Back"] {
    for key in "right d left a r z h e".words() { tab.press_in(target, key) }
  }

  tab.click("Back")
  expect figures(tab) == "Moves 3, Par 6, Sun SW 3 pm"
  expect all_saved(tab).filter((key, _) => key != "draft") == saved
  drive(tab, "e")
  expect figures(tab) == "Moves 4, Par 6, Sun W 6 pm"
}

test "two tabs share one draft, and Undo doesn't erase the other's work" {
  (first, second) = (open_game(), open_game())
  for tab in [first, second] { open_maker(tab) }

  paint(first, "Crate", 0, 0)
  paint(second, "Water", 1, 0)
  expect mark_at(first, 0, 0) == "Crate" and mark_at(first, 1, 0) == "Water"
  expect first.is_disabled("Undo")
}

test "a draft that can't be read starts again from snow" {
  tab = open_game()
  tab.store(:local, "draft", each("nonsense", `"valley=ssh&sun=n"`))
  tab.reload()
  open_maker(tab)
  expect count_of(tab, "Snow") == 81
}

test "at each size, every square and the verdict are in view, and the valley can be shared" {
  set_time_limit(180s)
  (width, height) = each(usual_sizes)
  name = "Åsa's <b> & co #1"
  tab = open_game()
  tab.resize(width, height)
  open_link(tab, "valley={big}&sun=n")
  played = tab.name_of(css("canvas"))
  copy_open_valley(tab)
  tab.click("Boulder")
  for (x, y) in [(0, 0), (8, 0), (0, 8), (8, 8)] {
    tab.tap(square(x, y))
    expect mark_at(tab, x, y) == "Boulder"
  }

  wanted = css("[role=gridcell], .verdict")
  expect is_in_view(tab, wanted, (width, height), count: 82)
  expect not tab.overflows_horizontally(css("html"))
  for box in tab.bounding_boxes(wanted) { expect min(box.width, box.height) >= 35.0 }

  for _ in 0..4 { tab.click("Undo") }

  save_as(tab, name)
  tab.click("Valleys")
  tab.click("Copy link")
  wait(1s)
  other = open_tab("/?" + (tab.copied()?.cut('?').1 else ""), browser: "other")
  wait_for_valley(other)
  expect heading(other) == name and figures(other) == "Moves 0, Par 8, Sun N Midnight"
  expect other.name_of(css("canvas")) == played
}
