import ./compass { Direction }
import ./drawing_helpers { Sketch, small }
import ./levels { levels }

test "the letters spell the first valley" {
  expect Drawing.read(small, "e").start() == levels[0].start()
  expect Drawing.of(levels[0].start()).rows() == small
  expect Drawing.read("oxwbcths", "n").marks[..9]
    == [:snow, :bare, :water, :boulder, :crate, :spruce, :hut, :sled, :bare]
  expect "n ne e se s sw w nw".words().list().map(point => Drawing.read("s", point).sun) == Sun.all
}

test "a copy of each valley starts as that valley does" {
  start = levels[each(0..levels.size)].start()
  expect Drawing.of(start).start() == start
}

test "a faulty spelling is refused, with its reason" {
  (rows, point, expected) = each<(Str, Str, Fault)>(
    ("sh", "", :no_sun),
    ("sh", "up", :unknown_sun),
    ("sqh", "n", :unknown_letter),
    ("s h", "n", :unknown_letter),
    ("sÅh", "n", :unknown_letter),
    ("shoooooooo", "n", :too_large),
    ("sh---------", "n", :too_large),
    ("s-sh", "n", :several(:sled)),
    ("shh", "n", :several(:hut)),
  )
  found = Drawing.read(rows, point) catch fault {
    expect fault == expected
    return
  }

  panic("it was read as {found.rows()}")
}

test "missing squares are bare, and so are empty rows" {
  expect Drawing.read("s--xh", "n") == Drawing.read("sxxxxxxxx-x-xhx------", "n")
  expect Drawing.read("", "n").marks.all(mark => mark == :bare)
}

test "every drawing is read back from its spelling" (sketch: Sketch) {
  drawn = sketch.drawing()
  expect Drawing.read(drawn.rows(), drawn.sun.point) == drawn
}

test "margins make no difference once they're trimmed" (sketch: Sketch) {
  trimmed = sketch.drawing().trimmed()
  expect trimmed.trimmed() == trimmed and sketch.drawing().centered().trimmed() == trimmed
  expect trimmed.marks.filter(mark => mark != :bare)
    == sketch.drawing().marks.filter(mark => mark != :bare)
  expect Drawing.read("xxx-xxtoo-xooooo-xsoboh-xooooo-xxtoo", "se").trimmed()
    == Drawing.read(small, "se")
}

test "a trimmed drawing plays just as it did" (sketch: Sketch, route: [Direction; 20]) {
  var drawn = sketch.drawing().start() else panic("it has a sled")
  var trimmed = sketch.drawing().trimmed().start() else panic("it has a sled")
  for way in route {
    expect drawn.move(way) == trimmed.move(way) and drawn.is_home() == trimmed.is_home()
  }
}

expect Drawing.read(small, "e").centered().rows() == "x-x-xxxtoo-xxooooo-xxsoboh-xxooooo-xxxtoo"
