import test_tabs { BrowserTab, css, open_tab, wait }
import ./copier { Copier }
import ./drawing_helpers { small }
import ./list_helpers { choose_valley, delete_valley, my_valleys, press_delete, say_yes }
import ./play_helpers {
  drive, figures, first_route, heading, open_game, open_link, reload, wait_for_valley,
}
import ./storage_helpers { Form }

with test_tabs

const ferry_link = "valley={small}&sun=n&name=The%20Ferry&par=3"

// Crosses one made valley in par, and leaves another of the same name open after two moves. The
// Ferry of the twelve has a best, which is saved in the given form.
fn open_two_ferries(form: Form) -> BrowserTab {
  tab = open_game()
  form.store_bests(tab, [("The Ferry", "7")])
  open_link(tab, ferry_link)
  expect figures(tab) == "Moves 0, Par 8, Sun N Midnight"
  drive(tab, "ensneees")
  expect tab.name_of(css(".arrival .stars")) == "3 of 3 stars"
  open_link(tab, "valley={small}&sun=se&name=The%20Ferry")
  expect figures(tab) == "Moves 0, Par 6, Sun SE 9 am"
  drive(tab, "en")
  tab
}

test "each made valley is listed with its own best and trip, and its stars aren't among the 36" {
  set_time_limit(120s)
  tab = open_two_ferries(each(Form.all))
  choose_valley(tab, 2)
  reload(tab)
  tab.click("Valleys")
  expect my_valleys(tab) == ["The Ferry Best 8 · Par 8", "The Ferry Par 6 2 moves under way"]
  expect tab.texts(css("ol small", showing: "Best")) == ["Best 7 · Par 7"]
  expect tab.texts(css(".total")) == ["3 of 36 stars"] and tab.count(css(".made .earned")) == 3
  tab.click(css(".made:last-child .valley"))
  expect heading(tab) == "The Ferry" and figures(tab) == "Moves 2, Par 6, Sun SW 3 pm"
}

test "a made valley that's chosen before its par is known opens once it is" {
  tab = open_game()
  each(Form.all).store_valleys(tab, [("n", "Mine")])
  tab.click("Valleys")
  expect tab.texts(css(".made .valley")) == ["Mine Checking…"]
  tab.click(css(".made .valley"))
  wait(1s)
  expect tab.count(css("dialog")) == 0 and figures(tab) == "Moves 0, Par 8, Sun N Midnight"
}

test "storage can't give a made valley a false par, a best below it, or a way that it hasn't" {
  form = each(Form.all)
  tab = open_game()
  form.store_valleys(tab, [("n", "A"), ("w", "B")])
  form.store_bests(tab, [("made/n/{small}", "3")])
  form.store_bookmark(tab, "made/w/{small}", "")
  reload(tab)
  expect heading(tab) == "Follow the Shade"
  tab.click("Valleys")
  expect my_valleys(tab) == ["A Par 8", "B No way to the hut"]
  expect tab.is_disabled(css(".made:last-child .valley"))
  form.store_bests(tab, [("made/n/{small}", "9")])
  expect my_valleys(tab)[0] == "A Best 9 · Par 8"
}

test "a copied link opens the same valley in another browser" {
  tab = open_game()
  open_link(tab, "valley=x-xxtoo-xooooo-xsoboh-xooooo-xxtoo&sun=n&name=A%2BB+%26+co&more=1#top")
  tab.click("Valleys")
  tab.click("Copy link")
  wait(1s)
  link = tab.copied() else panic("nothing was copied")
  expect tab.is_visible("Link copied.") and link.starts_with("http")
  expect link.ends_with("/?valley={small}&sun=n&name=A%2BB%20%26%20co")
  other = open_tab("/?" + (link.cut('?').1 else ""), browser: "other")
  wait_for_valley(other)
  expect heading(other) == "A+B & co" and figures(other) == "Moves 0, Par 8, Sun N Midnight"
}

test "deleting the open valley opens the first, and takes its best and its trip but no other's" {
  set_time_limit(120s)
  tab = open_two_ferries(each(Form.all))
  open_link(tab, ferry_link)
  drive(tab, "e")
  tab.click("Valleys")
  press_delete(tab, "The Ferry")
  say_yes(tab)
  expect tab.is_focused(css("#my-valleys"))
  tab.press("escape")
  expect heading(tab) == "Follow the Shade"
  reload(tab)
  expect heading(tab) == "Follow the Shade"
  tab.click("Valleys")
  expect my_valleys(tab) == ["The Ferry Par 6 2 moves under way"]
  open_link(tab, ferry_link)
  expect figures(tab) == "Moves 0, Par 8, Sun N Midnight"
  tab.click("Valleys")
  expect my_valleys(tab) == ["The Ferry Par 6 2 moves under way", "The Ferry Par 8"]
  expect tab.texts(css("dialog small", showing: "Best")) == ["Best 7 · Par 7"]
}

test "a long name fits a phone, in the panel, the list and Delete's question" {
  tab = open_game()
  tab.resize(390, 800)
  open_link(tab, "valley=sh&sun=n&name={"W".repeat(31)}")
  expect heading(tab) == "W".repeat(30) and not tab.overflows_horizontally(css("html"))
  tab.click("Valleys")
  tab.click("Delete")
  for selector in [".atlas", ".made", "dialog.confirm"] {
    expect not tab.overflows_horizontally(css(selector))
  }
}

test "Delete asks first, and leaves another valley open" {
  set_time_limit(120s)
  tab = open_two_ferries(each(Form.all))
  tab.click("Valleys")
  press_delete(tab, "The Ferry")
  expect tab.is_visible("Delete “The Ferry”?")
  tab.click("Cancel")
  expect my_valleys(tab).size == 2
  press_delete(tab, "The Ferry")
  say_yes(tab)
  expect my_valleys(tab) == ["The Ferry Par 6 2 moves under way"]
  reload(tab)
  expect figures(tab) == "Moves 2, Par 6, Sun SW 3 pm"
}

test "two tabs share a made valley's trip, and both leave it when one deletes it" {
  first = open_game()
  open_link(first, ferry_link)
  drive(first, "en")
  second = open_game()
  wait_for_valley(second)
  expect figures(second) == "Moves 2, Par 8, Sun E 6 am"
  drive(second, "s")
  first.click("Valleys")
  expect my_valleys(first) == ["The Ferry Par 8 3 moves under way"]
  first.click("Close")
  delete_valley(first, "The Ferry")
  expect heading(second) == "Follow the Shade"
}

test "a tab that missed a deletion doesn't bring back that valley's best or its trip" {
  tab = open_game()
  open_link(tab, "valley=sh&sun=n")
  for key in tab.stored_keys(:local) { tab.store(:local, key, none, is_heard: false) }
  drive(tab, "e")
  expect heading(tab) == "Follow the Shade" and tab.stored_keys(:local).is_empty()
}

data RefusingCopier {}

RefusingCopier is Copier {
  fn write(self, text: Str) -> Copier.write { :refused }
}

test "the link is shown if the browser won't copy it" with Copier = RefusingCopier {} {
  tab = open_game()
  open_link(tab, "valley=sh&sun=n")
  tab.click("Valleys")
  tab.click("Copy link")
  wait(1s)
  expect tab.value("Link").ends_with("/?valley=sh&sun=n&name=Unnamed%20valley")
  expect tab.is_focused("Link") and not tab.is_visible("Link copied.")
}

// Opens the list, and reads the valleys that have a trip under way.
fn listed_trips(tab: BrowserTab) -> List<Text> {
  tab.click("Valleys")
  tab.texts(css("dialog li", showing: "under way"))
}

test "the list counts the moves under way in each valley, and follows another tab" {
  tab = open_game()
  drive(tab, "ene")
  choose_valley(tab, 4)
  drive(tab, "ee")
  tab.reload()
  expect listed_trips(tab)
    == ["1. Follow the Shade Par 6 3 moves under way", "4. The Ferry Par 7 2 moves under way"]
  open_game().press("z")
  expect tab.texts(css(".under-way")) == ["3 moves under way", "1 move under way"]
}

test "the list leaves out a trip that's finished or restarted, and moves that the rules refuse" {
  tab = open_game()
  drive(tab, first_route)
  choose_valley(tab, 2)
  drive(tab, "ee")
  tab.press("r")
  each(Form.all).store_bookmark(tab, "The Ferry", "ese")
  expect listed_trips(tab) == ["4. The Ferry Par 7 1 move under way"]
}
