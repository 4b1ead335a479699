import test_tabs { BrowserTab, css, wait }
import ./drawing_helpers { small }
import ./maker_helpers { copy_open_valley, mark_at, open_maker, paint, verdict }
import ./play_helpers {
  choose_valley, drive, figures, heading, my_valleys, open_game, open_link, reload, wait_for_valley,
}

with test_tabs

const first_link = "valley={small}&sun=n&name=First"
const first_card = "First Best 8 · Par 8 1 move under way"
const second_card = "Second Par 1"

// Leaves the maker open on a copy of First, which has a best and a trip, and is listed before
// Second.
fn copy_first() -> BrowserTab {
  tab = open_game()
  open_link(tab, first_link)
  drive(tab, "ensneees")
  open_link(tab, "valley=sh&sun=n&name=Second")
  tab.click("Valleys")
  _ = my_valleys(tab)
  tab.click(css(".made:first-child .valley"))
  drive(tab, "e")
  copy_open_valley(tab)
  expect verdict(tab) == "Par 8"
  tab
}

fn move_hut_north(tab: BrowserTab) {
  paint(tab, "Hut", 6, 3)
  expect verdict(tab) == "Par 7"
}

fn say_yes(tab: BrowserTab) { tab.click(css(".confirm-buttons .danger")) }

fn replace_first(tab: BrowserTab) {
  tab.click("Replace")
  say_yes(tab)
}

fn cards(tab: BrowserTab) -> List<Text> {
  tab.click("Valleys")
  listed = my_valleys(tab)
  tab.click("Close")
  listed
}

test "a changed valley takes the old one's place, without its best or its trip" {
  set_time_limit(180s)
  tab = copy_first()
  move_hut_north(tab)
  replace_first(tab)
  for is_reloaded in [false, true] {
    if is_reloaded { reload(tab) }
    expect heading(tab) == "First" and figures(tab) == "Moves 0, Par 7, Sun N Midnight"
    expect cards(tab) == ["First Par 7", second_card]
  }

  drive(tab, "ensneee")
  expect tab.name_of(css(".arrival .stars")) == "3 of 3 stars"
  expect cards(tab) == ["First Best 7 · Par 7", second_card]
  open_maker(tab)
  expect verdict(tab) == "Par 7" and mark_at(tab, 6, 3) == "Hut" and tab.value("Name") == "First"
}

test "Replace asks first, naming the open valley, and Cancel changes nothing" {
  set_time_limit(120s)
  tab = copy_first()
  move_hut_north(tab)
  tab.type("Name", "Other")
  tab.click("Replace")
  expect tab.is_visible("Replace “First”?") and tab.is_visible("Its best and its trip will go.")

  // This mustn't undo the draft behind the question.
  tab.press("z")
  tab.click("Cancel")
  expect verdict(tab) == "Par 7" and tab.is_focused("Replace")
  tab.click("Back")
  expect figures(tab) == "Moves 1, Par 8, Sun NE 3 am" and cards(tab) == [first_card, second_card]
}

test "Replace only renames a valley that's unchanged, and asks nothing" {
  set_time_limit(120s)
  tab = copy_first()
  tab.type("Name", "Pond")
  tab.click("Replace")
  expect tab.count(css("dialog")) == 0
  expect heading(tab) == "Pond" and figures(tab) == "Moves 1, Par 8, Sun NE 3 am"
  expect cards(tab) == ["Pond Best 8 · Par 8 1 move under way", second_card]
}

test "the link is then the new version's, and an earlier link opens the old one afresh" {
  set_time_limit(120s)
  tab = copy_first()
  tab.click("SE")
  tab.type("Name", "Morning")
  expect verdict(tab) == "Par 6"
  replace_first(tab)
  expect heading(tab) == "Morning" and figures(tab) == "Moves 0, Par 6, Sun SE 9 am"
  tab.click("Valleys")
  tab.click(css(".made:first-child .tools button", text: "Copy link"))
  wait(1s)
  expect (tab.copied() else "").ends_with("/?valley={small}&sun=se&name=Morning")
  open_link(tab, first_link)
  expect figures(tab) == "Moves 0, Par 8, Sun N Midnight"
  expect cards(tab) == ["Morning Par 6", second_card, "First Par 8"]
}

test "Replace needs a par and a made valley, and Save and play still keeps both versions" {
  set_time_limit(120s)
  tab = copy_first()
  tab.click("W")
  expect verdict(tab) == "No way to the hut" and tab.is_disabled("Replace")
  tab.click("SE")
  expect verdict(tab) == "Par 6" and tab.is_enabled("Replace")
  if each(true, false) { tab.click("Save and play") } else { tab.press_in("Name", "enter") }
  expect cards(tab) == [first_card, second_card, "First Par 6"]
  choose_valley(tab, 1)
  open_maker(tab)
  expect tab.is_visible("Save and play") and not tab.is_visible("Replace")
}

test "at each size, the squares and the verdict are in view, and the form can be reached and read" {
  set_time_limit(180s)
  (width, height) = each((390, 800), (740, 360), (1280, 800))
  tab = open_game()
  tab.resize(width, height)
  open_link(tab, first_link)
  copy_open_valley(tab)
  move_hut_north(tab)
  expect is_in_view(tab, css("[role=gridcell], .verdict"), 82, width, height)

  // Only the low window has to be scrolled to reach the form.
  expect height == 360 or is_in_view(tab, css("form input, form button"), 3, width, height)
  tab.type("Name", "Pond")
  tab.focus("Save and play")
  expect is_in_view(tab, css("form input, form button"), 3, width, height)
  expect is_in_view(tab, css("[role=gridcell], .verdict"), 82, width, height)
  expect tab.bounding_box("Name").width >= 140.0
  expect tab.bounding_box("Replace").y == tab.bounding_box("Save and play").y
  for target in [css("html"), "Replace", "Save and play"] {
    expect not tab.overflows_horizontally(target)
  }

  replace_first(tab)
  drive(tab, "e")
  expect heading(tab) == "Pond" and figures(tab) == "Moves 1, Par 7, Sun NE 3 am"
}

fn is_in_view(tab: BrowserTab, target: Str, count: Int, width: Int, height: Int) -> Bool {
  boxes = tab.bounding_boxes(target)
  boxes.size == count and boxes.all(box => {
    min(box.x, box.y) >= 0.0
      and box.x + box.width <= F64(width)
      and box.y + box.height <= F64(height)
  })
}
