import ./chart
import ./drawing_helpers { Sketch }
import ./levels { levels }

// Follows directions such as "2 north and 1 west", as a listener would.
fn square_heard(place: Str, sled: Square) -> Square {
  var square = sled
  for leg in place.split_text(" and ") {
    (count, some(name)) = leg.cut(' ') else continue
    way = Direction.from_name(name) else panic("that's no direction")
    for _ in 0..(count.to_int() else panic("that's no count")) { square = square.next(way) }
  }

  square
}

fn sentence_after(description: Str, heading: Str) -> Str? {
  description.cut_text(heading).1?.cut('.').0
}

fn squares_heard(description: Str, heading: Str, sled: Square) -> List<Square> {
  list = sentence_after(description, heading) else "none"
  if list == "none" { return [] }
  list.split_text("; ").list().map(place => square_heard(place, sled)).sorted_by(it => it.index())
}

// What a listener takes a square to be. Whatever isn't named, or put out of reach, is slush.
fn heard_at(description: Str, sled: Square, square: Square) -> Text {
  var names = List<Text>()
  for thing in (sentence_after(description, "From the sled: ") else "").split_text(", ") {
    (name, some(place)) = thing.cut(' ') else continue
    if square_heard(place, sled) == square { names.push(name) }
  }

  for heading in ["Shaded snow", "Thawing snow", "Bare ground"] {
    if squares_heard(description, "{heading}: ", sled).has(square) { names.push(heading) }
  }

  if sentence_after(description, "The valley reaches ") is some(reach) {
    words = reach.replace(",", "").words().list()
    is_beyond = Direction.all.any(way => {
      at = words.find(way.name) else panic("a direction was left out")
      (square.x - sled.x) * way.dx + (square.y - sled.y) * way.dy > (words[at - 1].to_int() else 0)
    })

    if is_beyond { names.push("Bare ground") }
  }

  if names.is_empty() { "slush" } else { names.join(" and ") }
}

test "a listener takes every square, on the grid or off it, for just what it is" (
  sketch: Sketch,
  route: [Direction; 8],
  ahead: u8,
) {
  drawn = sketch.drawing()
  starts = [drawn, drawn.trimmed()].filter_map(drawing => drawing.start())
  var valley = copy starts[0], trimmed = copy starts[1]
  for way in route { expect valley.move(way) == trimmed.move(way) }

  shown = valley.forecast(ahead % 8)
  description = for_picture(shown)
  expect description == for_picture(trimmed.forecast(ahead % 8))
  for y in -1..=grid.side {
    for x in -1..=grid.side {
      square = Square { x, y }
      truth = match shown.terrain.at(square) {
        :bare => "Bare ground"
        :snow if not shown.is_firm(square) => "slush"
        :snow if shown.terrain.is_shaded(square, shown.sun) => "Shaded snow"
        :snow => "Thawing snow"
        else => shown.terrain.at(square).name
      }

      expect heard_at(description, shown.sled, square) == truth
    }
  }
}

test "a listener finds just the open snow that's shaded, and that's thawing" (
  choice: u8,
  route: [Direction; 30],
  ahead: u8,
) {
  var valley = levels[choice % levels.size].start()
  for way in route { _ = valley.move(way) }

  shown = valley.forecast(ahead % 8)
  firm = squares.filter(square => shown.terrain.at(square) == :snow and shown.is_firm(square))
  for (heading, is_shaded) in [("Shaded snow: ", true), ("Thawing snow: ", false)] {
    expect squares_heard(for_picture(shown), heading, shown.sled)
      == firm.filter(square => shown.terrain.is_shaded(square, shown.sun) == is_shaded)
  }
}

test "the description gives the valley's reach and its bare ground, whatever its margins" {
  rows = each("txt-osh-ooo", "xxxx-xtxt-xosh-xooo")
  expect Drawing.read(rows, "n").start().map(for_picture)
    == "The sun is in the north. From the sled: spruce 1 north and 1 west, "
      + "spruce 1 north and 1 east, hut 1 east. "
      + "Shaded snow: 1 west; 1 south and 1 west; 1 east and 1 south. Thawing snow: here. "
      + "The valley reaches 1 north, 1 east, 1 south and 1 west. Bare ground: 1 north. "
      + "Every other square within that reach is slush."
}

expect chart.read("S.H", :north).map(valley => for_snow(valley, :frozen)) == "none"

test "a drawing is described by rows and columns, with or without a sled" {
  rows = each("sbh-ooc", "obh-ooc")
  bare = "row 1, columns 4, 5, 6, 7, 8, 9; row 2, columns 4, 5, 6, 7, 8, 9; "
    + List.filled_by(7, index => "all of row {index + 3}").join("; ")
  expect for_drawing(Drawing.read(rows, "e"))
    == "The sun is in the east. Rows count from the north, and columns from the west. "
      + (if rows.has('s') { "Sled: row 1, column 1. " } else { "" })
      + "Hut: row 1, column 3. Boulder: row 1, column 2. Crate: row 2, column 3. "
      + "Bare ground: {bare}. Shaded snow: row 1, column 1; row 2, columns 1, 2. "
      + "Thawing snow: none. The rest is slush."
}

expect chart.read("SH", :north).map(for_reach)
  == "The valley reaches 1 east, and no farther north, south or west."
