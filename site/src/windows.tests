// Small windows. test/any_window.py tries many more sizes, and a large font.
import test_tabs { BrowserTab, becomes_true, css, wait }
import ./drawing_helpers { small }
import ./maker_helpers { verdict }
import ./play_helpers { drive, figures, open_link, open_still, report }

with test_tabs

// Scrolling takes a person a moment. Without that, two taps at one spot would be a double tap.
fn scroll_and_tap(tab: BrowserTab, label: Str) {
  wait(1s)
  tab.tap(label)
}

test "in a small, wide window, a finger can play a valley and save it from the maker" {
  set_time_limit(180s)
  size = each((390, 380), (320, 256), (427, 267), (568, 320))
  tab = open_still(size: size, has_touch_screen: true)
  open_link(tab, "valley={small}&sun=n&name=A")
  tab.set_frame_rate(5)
  scroll_and_tap(tab, "Hint")
  expect becomes_true(10s, () => report(tab) == "Go east. The hut is 8 moves away.")
  scroll_and_tap(tab, "+7")
  expect tab.texts(css(".forecast strong")) == ["In 7 moves"]
  scroll_and_tap(tab, "Now")
  expect tab.count(css(".forecast")) == 0
  drive(tab, "ensneees")
  expect not tab.bounding_box(css(".arrival")).overlaps(tab.bounding_box(css("canvas")))
  expect not tab.overflows_horizontally(css("html"))
  for label in ["Valleys", "Make a valley", "Copy open valley"] { scroll_and_tap(tab, label) }

  expect verdict(tab) == "Par 8" and not tab.overflows_horizontally(css("html, .brushes label"))
  scroll_and_tap(tab, "Save and play")
  expect figures(tab) == "Moves 0, Par 8, Sun N Midnight"
}
