// Small windows. test/any_window.py tries many more sizes, and a large font.
import test_tabs { becomes_true, css, open_blank_tab }
import ./drawing_helpers { small }
import ./maker_helpers { verdict }
import ./play_helpers { drive, figures, open_link, report }

with test_tabs

test "in a small, wide window, a finger can play a valley and save it from the maker" {
  set_time_limit(180s)
  (width, height) = each((390, 380), (320, 256), (427, 267), (568, 320))
  tab = open_blank_tab()
  tab.add_touch_screen()
  tab.resize(width, height)
  tab.set_reduced_motion(true)
  open_link(tab, "valley={small}&sun=n&name=A")
  tab.set_frame_rate(5)
  tab.tap("Hint")
  expect becomes_true(10s, () => report(tab) == "Go east. The hut is 8 moves away.")
  tab.tap("+7")
  expect tab.texts(css(".forecast strong")) == ["In 7 moves"]
  tab.tap("Now")
  expect tab.count(css(".forecast")) == 0
  drive(tab, "ensneees")
  expect not tab.bounding_box(css(".arrival")).overlaps(tab.bounding_box(css("canvas")))
  expect not tab.overflows_horizontally(css("html"))
  for label in ["Valleys", "Make a valley", "Copy open valley"] { tab.tap(label) }

  expect verdict(tab) == "Par 8" and not tab.overflows_horizontally(css("html, .brushes label"))
  tab.tap("Save and play")
  expect figures(tab) == "Moves 0, Par 8, Sun N Midnight"
}
