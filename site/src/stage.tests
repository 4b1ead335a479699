import test_tabs { open_tab, wait }
import ./canvas_helpers { five_wide, suns_drawn }

with test_tabs

test "the first valley opens with the sun in the east, and its shade to the west" {
  tab = open_tab("/")
  wait(100ms)
  expect suns_drawn(tab) == ["E"]
  five_wide.expect_ground(tab, [" T..", "t....", "SFoFH", ".t.t.", " T.."])
}
