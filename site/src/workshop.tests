import test_tabs { BrowserTab, css, wait }
import ./drawing_helpers { small }
import ./list_helpers { cards, choose_made, choose_valley, delete_valley, say_yes }
import ./maker_helpers {
  copy_open_valley, mark_at, move_hut_north, open_maker, paint, save_as, verdict,
}
import ./play_helpers {
  drive, figures, heading, open_game, open_link, open_still, reload, report, wait_for_valley,
}
import ./storage_helpers { all_saved, fill_storage, notice }
import ./window_helpers { is_in_view, usual_sizes }

with test_tabs

const first_link = "valley={small}&sun=n&name=First"
const first_card = "First Best 8 · Par 8 1 move under way"
const second_card = "Second Par 1"
const too_late = "Nothing was replaced. Another tab has deleted or replaced that valley."
const outdated = "Nothing was replaced. Another tab changed My valleys while you were being asked."

// Leaves the maker open on a copy of First, which has a best and a trip, and is listed before
// Second.
fn copy_first() -> BrowserTab {
  tab = open_game()
  open_link(tab, first_link)
  drive(tab, "ensneees")
  open_link(tab, "valley=sh&sun=n&name=Second")
  choose_made(tab, "First")
  drive(tab, "e")
  copy_open_valley(tab)
  expect verdict(tab) == "Par 8"
  tab
}

fn replace_first(tab: BrowserTab) {
  tab.click("Replace")
  say_yes(tab)
}

test "a changed valley takes the old one's place, without its best or its trip" {
  set_time_limit(180s)
  tab = copy_first()
  move_hut_north(tab)
  replace_first(tab)
  for is_reloaded in [false, true] {
    if is_reloaded { reload(tab) }
    expect heading(tab) == "First" and figures(tab) == "Moves 0, Par 7, Sun N Midnight"
    expect cards(tab) == ["First Par 7", second_card]
  }

  drive(tab, "ensneee")
  expect tab.name_of(css(".arrival .stars")) == "3 of 3 stars"
  expect cards(tab) == ["First Best 7 · Par 7", second_card]
  open_maker(tab)
  expect verdict(tab) == "Par 7" and mark_at(tab, 6, 3) == "Hut" and tab.value("Name") == "First"
}

test "Replace asks first, naming the open valley, and Cancel changes nothing" {
  set_time_limit(120s)
  tab = copy_first()
  move_hut_north(tab)
  tab.type("Name", "Other")
  tab.click("Replace")
  expect tab.is_visible("Replace “First”?") and tab.is_visible("Its best and its trip will go.")

  // This mustn't undo the draft behind the question.
  tab.press("z")
  tab.click("Cancel")
  expect verdict(tab) == "Par 7" and tab.is_focused("Replace")
  tab.click("Back")
  expect figures(tab) == "Moves 1, Par 8, Sun NE 3 am" and cards(tab) == [first_card, second_card]
}

test "Replace only renames a valley that's unchanged, and asks nothing" {
  set_time_limit(120s)
  tab = copy_first()
  tab.type("Name", "Pond")
  tab.click("Replace")
  expect tab.count(css("dialog")) == 0
  expect heading(tab) == "Pond" and figures(tab) == "Moves 1, Par 8, Sun NE 3 am"
  expect cards(tab) == ["Pond Best 8 · Par 8 1 move under way", second_card]
}

test "the link is then the new version's, and an earlier link opens the old one afresh" {
  set_time_limit(120s)
  tab = copy_first()
  tab.click("SE")
  tab.type("Name", "Morning")
  expect verdict(tab) == "Par 6"
  replace_first(tab)
  expect heading(tab) == "Morning" and figures(tab) == "Moves 0, Par 6, Sun SE 9 am"
  tab.click("Valleys")
  tab.click(css(".made:first-child .tools button", text: "Copy link"))
  wait(1s)
  expect (tab.copied() else "").ends_with("/?valley={small}&sun=se&name=Morning")
  open_link(tab, first_link)
  expect figures(tab) == "Moves 0, Par 8, Sun N Midnight"
  expect cards(tab) == ["Morning Par 6", second_card, "First Par 8"]
}

test "Replace needs a par and a made valley, and Save and play still keeps both versions" {
  set_time_limit(120s)
  tab = copy_first()
  tab.click("W")
  expect verdict(tab) == "No way to the hut" and tab.is_disabled("Replace")
  tab.click("SE")
  expect verdict(tab) == "Par 6" and tab.is_enabled("Replace")
  if each(true, false) { tab.click("Save and play") } else { tab.press_in("Name", "enter") }
  expect cards(tab) == [first_card, second_card, "First Par 6"]
  choose_valley(tab, 1)
  open_maker(tab)
  expect tab.is_visible("Save and play") and not tab.is_visible("Replace")
}

test "at each size, the squares and the verdict are in view, and the form can be reached and read" {
  set_time_limit(180s)
  (width, height) = each(usual_sizes)
  tab = open_game()
  tab.resize(width, height)
  open_link(tab, first_link)
  copy_open_valley(tab)
  move_hut_north(tab)
  expect is_in_view(tab, css("[role=gridcell], .verdict"), (width, height), count: 82)

  // Only the low window has to be scrolled to reach the form.
  expect height == 360 or is_in_view(tab, css("form input, form button"), (width, height), count: 3)
  tab.type("Name", "Pond")
  tab.focus("Save and play")
  expect is_in_view(tab, css("form input, form button"), (width, height), count: 3)
  expect is_in_view(tab, css("[role=gridcell], .verdict"), (width, height), count: 82)
  expect tab.bounding_box("Name").width >= 140.0
  expect tab.bounding_box("Replace").y == tab.bounding_box("Save and play").y
  for target in [css("html"), "Replace", "Save and play"] {
    expect not tab.overflows_horizontally(target)
  }

  replace_first(tab)
  drive(tab, "e")
  expect heading(tab) == "Pond" and figures(tab) == "Moves 1, Par 7, Sun NE 3 am"
}

test "another tab that had the old version open shows valley 1, and lists the new one" {
  set_time_limit(180s)
  tab = copy_first()
  other = open_game()
  wait_for_valley(other)
  expect heading(other) == "First"
  move_hut_north(tab)
  replace_first(tab)
  expect heading(other) == "Follow the Shade" and cards(other) == ["First Par 7", second_card]
  reload(tab)
  expect heading(tab) == "First" and figures(tab) == "Moves 0, Par 7, Sun N Midnight"
}

test "a draft that's another of my valleys keeps that one's place, best and trip" {
  set_time_limit(180s)
  tab = copy_first()
  move_hut_north(tab)
  save_as(tab, "Third")
  drive(tab, "ensneee")
  tab.click("Play again")
  drive(tab, "en")
  open_link(tab, first_link)
  open_maker(tab)
  tab.type("Name", "Final")
  expect verdict(tab) == "Par 7"
  tab.click("Replace")
  expect tab.is_visible("Replace “First”?")
  expect tab.has_text(css("dialog"), "You already have the new version, as “Third”.")
  say_yes(tab)
  expect heading(tab) == "Final" and figures(tab) == "Moves 2, Par 7, Sun E 6 am"
  expect cards(tab) == [second_card, "Final Best 7 · Par 7 2 moves under way"]
}

test "when two tabs replace one valley at once, only the first yes counts" {
  set_time_limit(180s)
  tab = copy_first()
  other = open_game()
  wait_for_valley(other)
  move_hut_north(tab)
  tab.click("Replace")
  open_maker(other)
  other.click("SE")
  paint(other, "Hut", 6, 4)
  expect verdict(other) == "Par 6"
  replace_first(other)
  say_yes(tab)
  expect tab.is_visible(too_late) and not tab.is_visible("Replace")
  tab.click("Back")
  expect heading(tab) == "Follow the Shade" and cards(tab) == ["First Par 6", second_card]
}

test "a yes changes nothing if another tab has saved the draft, and Replace then names that valley" {
  set_time_limit(180s)
  tab = copy_first()
  move_hut_north(tab)
  tab.click("Replace")
  other = open_still()
  open_maker(other)
  save_as(other, "Third")
  drive(other, "ensneee")
  say_yes(tab)
  expect cards(other) == [first_card, second_card, "Third Best 7 · Par 7"]
  expect tab.is_visible(outdated) and tab.is_visible("Save and play")
  tab.click("Replace")
  expect tab.is_visible("Replace “First”?")
  expect tab.has_text(css("dialog"), "You already have the new version, as “Third”.")
}

test "a yes changes nothing if another tab has deleted the draft's valley, and the next one counts" {
  set_time_limit(180s)
  tab = copy_first()
  open_link(tab, "valley=xtoo-ooooh-soboo-ooooo-xtoo&sun=n&name=C")
  open_link(tab, first_link)
  copy_open_valley(tab)
  move_hut_north(tab)
  tab.click("Replace")
  expect tab.has_text(css("dialog"), "You already have the new version, as “C”.")
  other = open_still()
  delete_valley(other, "C")
  say_yes(tab)
  expect cards(other) == [first_card, second_card]
  expect tab.is_visible(outdated) and tab.is_visible("Save and play")
  replace_first(tab)
  expect heading(tab) == "First" and figures(tab) == "Moves 0, Par 7, Sun N Midnight"
  expect cards(tab) == ["First Par 7", second_card]
}

test "a tab that missed a deletion adds nothing by Replace" {
  set_time_limit(120s)
  is_changed = each(true, false)
  tab = copy_first()
  if is_changed {
    move_hut_north(tab)
    tab.click("Replace")
  }

  tab.store(:local, "card/made/n/{small}", "deleted 1", is_heard: false)
  left = all_saved(tab)
  if is_changed { say_yes(tab) } else { tab.click("Replace") }
  expect all_saved(tab) == left
  expect tab.is_visible(too_late) and not tab.is_visible("Replace")
}

test "a yes is for the draft that was asked about" {
  set_time_limit(120s)
  tab = copy_first()
  move_hut_north(tab)
  tab.click("Replace")
  tab.store(:local, "draft", `"valley=hs&sun=n&name=Other"`)
  say_yes(tab)
  expect cards(tab) == ["First Par 7", second_card]
  open_maker(tab)
  expect tab.value("Name") == "Other"
}

test "a new version has no best or trip, even if a lost valley with its drawing left some" {
  set_time_limit(120s)
  tab = open_game()
  open_link(tab, first_link)
  copy_open_valley(tab)
  tab.click("SE")
  expect verdict(tab) == "Par 6"

  // It left them in both forms of saves, the earlier and then the current.
  tab.store(:local, "scores", `{"bests":{"made/se/` + small + `":9}}`)
  tab.store(:local, "routes", `{"level":"made/se/` + small + `","route":["east"]}`)
  tab.store(:local, "best/8/made/se/{small}", "")
  tab.store(:local, "trip/made/se/{small}", `["east"]`)
  replace_first(tab)
  expect figures(tab) == "Moves 0, Par 6, Sun SE 9 am" and cards(tab) == ["First Par 6"]
}

test "while storage is full, the new version still plays, and is saved once there's room" {
  set_time_limit(180s)
  tab = copy_first()
  move_hut_north(tab)
  tab.set_storage_full(true)
  replace_first(tab)
  expect figures(tab) == "Moves 0, Par 7, Sun N Midnight"
  tab.set_storage_full(false)
  drive(tab, "e")
  open_link(tab, first_link)
  expect cards(tab) == ["First Par 7 1 move under way", second_card, "First Par 8"]
}

test "a Replace that has no room leaves the old version saved, with its best and its trip" {
  set_time_limit(180s)
  tab = copy_first()
  move_hut_north(tab)
  fill_storage(tab)
  replace_first(tab)
  expect tab.is_visible(notice)
  reload(tab)
  expect cards(tab) == [first_card, second_card]
}

test "a double click on the yes doesn't also steer the new version" {
  tab = open_game()
  open_link(tab, first_link)
  copy_open_valley(tab)
  move_hut_north(tab)
  tab.click("Replace")
  tab.double_click(css(".confirm-buttons .danger"))
  expect figures(tab) == "Moves 0, Par 7, Sun N Midnight" and not report(tab).contains("slush")
}
