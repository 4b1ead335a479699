import test_tabs { wait }
import ./canvas_helpers { arrow_color, five_wide, seven_wide, snowflake_color, suns_drawn }
import ./compass { Direction }
import ./grid { Square }
import ./levels { levels }
import ./list_helpers { choose_valley }
import ./play_helpers { drive, figures, open_game, open_still, report }
import ./valley { Snow, Valley }
import ./window_helpers { desktop }

with test_tabs

test "the first valley opens with the sun in the east, and its shade to the west" {
  tab = open_game()
  wait(1s)
  expect suns_drawn(tab) == ["E"]
  five_wide.expect_ground(tab, [" T..", "t....", "SFoFH", ".t.t.", " T.."])
}

test "the sun, the shade and the sled follow a move, and an undo" {
  tab = open_game()
  tab.set_reduced_motion(each(false, true))
  drive(tab, "en")
  wait(2s)
  expect suns_drawn(tab) == ["S"]
  five_wide.expect_ground(tab, [" T..", ".SFtF", ".Fo.H", "tF...", " T.."])
  expect five_wide.has_sled(tab, 1, 1) and not five_wide.has_sled(tab, 1, 2)
  tab.press("z")
  wait(2s)
  expect suns_drawn(tab) == ["SE"]
  five_wide.expect_ground(tab, [" T..", ".F.F.", ".SotH", "F....", " T.."])
  expect five_wide.has_sled(tab, 1, 2)
}

test "snowflakes mark the next shade, and arrows mark the moves that are allowed" {
  tab = open_game()
  drive(tab, "ene")
  wait(2s)
  expect five_wide.squares_with(tab, snowflake_color) == [(2, 0), (3, 0), (3, 2), (2, 4), (3, 4)]
  expect five_wide.squares_with(tab, arrow_color) == [(1, 1), (3, 1)]
}

test "a stranded rider raises the alarm" {
  tab = open_game()
  drive(tab, "en")
  wait(2s)
  expect five_wide.color(tab, 1.42, 0.4) != arrow_color
  drive(tab, "ew")
  wait(2s)
  expect five_wide.color(tab, 1.42, 0.4) == arrow_color
}

test "each shadow is drawn as far as its shade reaches" {
  tab = open_game()
  tab.click("+6")
  wait(2s)

  // The sun is in the north. Blue snow has a red of 196, and a shadow darkens it.
  for (x, y) in [(1.0, 1.2), (1.0, 2.2), (1.0, 2.75), (2.0, 3.2), (4.0, 3.2)] {
    expect five_wide.color(tab, x, y).r < 160
  }

  expect five_wide.color(tab, 2.0, 3.58).r > 180
}

test "the trail follows the moves, an undo and a restart" {
  tab = open_still(size: desktop)
  drive(tab, "ene")
  wait(1s)
  expect five_wide.trail(tab) == [(1.5, 1.0), (1.0, 1.5), (0.5, 2.0)]
  tab.press("z")
  wait(1s)
  expect five_wide.trail(tab) == [(1.0, 1.5), (0.5, 2.0)]
  tab.press("r")
  wait(1s)
  expect five_wide.trail(tab).is_empty()
}

table symbol_for(snow: Snow) -> u8 {
  :frozen  => 'F'
  :thawing => 't'
  :slush   => '.'
}

// The first valley's open snow, apart from a square that the sled hides.
fn snow_rows(valley: Valley, hidden: Square) -> List<Text> {
  List.filled_by(5, y => {
    var row = ""
    for x in 0..5 {
      square = Square { x, y }
      is_open = valley.terrain.at(square) == :snow and square != hidden
      row.push(if is_open { symbol_for(valley.snow_at(square)) } else { ' ' })
    }

    row
  })
}

test "each look ahead draws the sun and the snow that so many moves really make" {
  tab = open_still(size: desktop)
  drive(tab, "e")
  var real = levels[0].start()
  for ahead, way in [Direction.east, :north, :east, :east, :south, :south, :west, :west] {
    expect real.move(way)
    tab.click(if ahead == 0 { "Now" } else { "+{ahead}" })
    wait(1s)
    expect suns_drawn(tab) == [real.sun.initials] and five_wide.has_sled(tab, 1, 2)
    five_wide.expect_ground(tab, snow_rows(real, Square { x: 1, y: 2 }))
  }
}

test "a pushed crate takes its shade along, and is still there after a reload" {
  tab = open_game()
  choose_valley(tab, 4)
  drive(tab, "eeee")
  if each(false, true) { tab.reload() }
  wait(2s)
  expect figures(tab) == "Moves 4, Par 7, Sun SE 9 am"
  seven_wide.expect_ground(tab, [
    "  ~.F", " ~.FtH", "....F..", "..ttS#.", "......~", " ...~~", "  .~~",
  ])
  lid = seven_wide.color(tab, 5.07, 2.45)
  expect (lid.r, lid.g, lid.b) == (255, 212, 136)
  drive(tab, "ee")
  expect report(tab) == "Stranded! The sled has nowhere to go, so undo a move."
  for _ in 0..2 { tab.click("Undo") }
  expect figures(tab) == "Moves 3, Par 7, Sun E 6 am"
}
