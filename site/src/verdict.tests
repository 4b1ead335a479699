import ./drawing_helpers { Sketch, big, small }
import ./levels { levels }
import ./words

fn said_of(drawing: Drawing) -> Text { words.for_verdict(judge(drawing).verdict) }

test "each kind of drawing gets its verdict" {
  (rows, point, expected) = each(
    (small, "e", "Par 6"),
    (small, "n", "Par 8"),
    (small, "w", "No way to the hut"),
    (big, "n", "Par 8"),
    (big.replace("hoo", "hwo"), "n", "Too tangled to check"),
    ("sh", "n", "Par 1"),
    ("soo", "n", "The hut is missing"),
    ("ooh", "n", "The sled is missing"),
    ("", "n", "The sled and the hut are missing"),
  )
  expect said_of(Drawing.read(rows, point)) == expected
}

test "a copy of each valley has that valley's par" {
  level = levels[each(0..levels.size)]
  expect said_of(Drawing.of(level.start()).centered()) == "Par {level.par}"
}

// The fewest moves to the hut, found by trying every route of up to `most`.
fn fewest_moves(valley: Valley, most: Int) -> Int? {
  if valley.is_home() { return 0 }
  if most == 0 { return none }
  Direction.all
    .filter_map(way => {
      var next = copy valley
      if next.move(way) { fewest_moves(next, most - 1).map(moves => moves + 1) } else { none }
    })
    .min()
}

test "a verdict agrees with trying every short route on the untrimmed drawing" (sketch: Sketch) {
  set_time_limit(120s)
  start = sketch.drawing().start() else panic("it has a sled")
  expected = if judge(sketch.drawing()).verdict is :playable(made) and made.par <= 6 {
    some(made.par)
  } else {
    none
  }

  expect fewest_moves(start, 6) == expected
}

test "a verdict is given out for its own drawing alone, whatever the margins" {
  var known = Verdicts()
  known.add(judge(Drawing.read(small, "e").centered()))
  expect words.for_verdict(known.of(Drawing.read(small, "e"))) == "Par 6"
  expect known.of(Drawing.read(small, "n")) is none
  expect known.of(Drawing.read(small.replace("b", "t"), "e")) is none
  expect known.of(Drawing.read("s", "e")) == :no_hut
}
