// What the page does with the earlier form of saves. Tests in other files try it too, beside the
// current form, wherever they say `each(Form.all)`.
import test_tabs
import ./drawing_helpers { grove, link_a, link_b, link_d, small }
import ./list_helpers { cards, choose_made, choose_valley, crossed, delete_valley, say_yes }
import ./maker_helpers { copy_open_valley, move_hut_north }
import ./play_helpers { drive, figures, heading, open_game, open_link, open_still, reload }
import ./storage_helpers { Form, all_saved, earlier_saves, fill_storage, notice }

with test_tabs

test "what an earlier version saved opens untouched, and its valleys keep their order" {
  set_time_limit(120s)
  tab = open_still(saved: earlier_saves())
  expect heading(tab) == "east" and figures(tab) == "Moves 1, Par 1, Sun SE 9 am"
  expect tab.is_visible("Turn sound on") and crossed(tab) == ["4. The Ferry Best 7 · Par 7"]
  (east, north) = ("east Par 1 1 move under way", "north Best 5 · Par 1 2 moves under way")
  expect cards(tab) == ["southwest Par 1", east, north] and all_saved(tab) == earlier_saves()
  delete_valley(tab, "southwest")
  open_link(tab, "valley={grove}&sun=sw&name=Again")
  expect cards(tab) == [east, north, "Again Par 1"]
}

test "a trip that was saved as a lone bookmark outlasts a visit to another valley" {
  tab = open_game()
  Form.earlier.store_bookmark(tab, "The Ferry", "ee")
  tab.reload()
  expect figures(tab) == "Moves 2, Par 7, Sun NE 3 am"
  choose_valley(tab, 1)
  drive(tab, "e")
  tab.reload()
  choose_valley(tab, 4)
  expect figures(tab) == "Moves 2, Par 7, Sun NE 3 am"
}

test "a lone bookmark isn't replaced while there's no room to keep its trip" {
  tab = open_game()
  Form.earlier.store_bookmark(tab, "The Ferry", "ee")
  fill_storage(tab)
  tab.reload()
  choose_valley(tab, 8)
  expect tab.is_visible(notice)
  tab.reload()
  choose_valley(tab, 4)
  expect figures(tab) == "Moves 2, Par 7, Sun NE 3 am"
}

test "with both forms saved, the better best counts, and the current trip" {
  tab = open_game()
  tab.store(:local, "scores", `{"bests":{"The Ferry":9}}`)
  tab.store(:local, "bookmark", `{"level":"The Ferry","route":["east","east"]}`)
  tab.store(:local, "best/12/The Ferry", "")
  tab.store(:local, "trip/The Ferry", `["east"]`)
  tab.reload()
  expect heading(tab) == "The Ferry" and figures(tab) == "Moves 1, Par 7, Sun N Midnight"
  expect crossed(tab) == ["4. The Ferry Best 9 · Par 7 1 move under way"]
}

test "Replace and Delete leave an earlier version's other valleys their places and their trips" {
  set_time_limit(180s)
  tab = open_still()
  tab.store(:local, "valleys", "{link_d}\n{link_a}\n{link_b}")
  tab.store(:local, "routes", `{"level":"made/se/` + small + `","route":["east","north"]}`)
  reload(tab)
  choose_made(tab, "A")
  copy_open_valley(tab)
  move_hut_north(tab)
  tab.click("Replace")
  say_yes(tab)
  expect cards(tab) == ["D Par 1", "A Par 7", "B Par 6 2 moves under way"]
  delete_valley(tab, "D")
  open_link(tab, link_d)
  reload(tab)
  expect cards(tab) == ["A Par 7", "B Par 6 2 moves under way", "D Par 1"]
}
