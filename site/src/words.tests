import ./chart
import ./levels { levels }

// Follows the directions after a heading, as a listener would.
fn squares_heard(description: Str, heading: Str, sled: Square) -> List<Square> {
  list = (description.cut_text(heading).1 else panic("there's no such heading")).cut('.').0
  var heard = List<Square>()
  if list == "none" { return heard }
  for place in list.split_text("; ") {
    var square = sled
    for leg in place.split_text(" and ") {
      (count, some(name)) = leg.cut(' ') else continue
      way = Direction.from_name(name) else panic("that's no direction")
      for _ in 0..(count.to_int() else panic("that's no count")) { square = square.next(way) }
    }

    heard.push(square)
  }

  heard.sorted_by(square => square.index())
}

test "a listener finds just the open snow that's shaded, and that's thawing" (
  choice: u8,
  route: [Direction; 30],
  ahead: u8,
) {
  var valley = levels[choice % levels.size].start()
  for way in route { _ = valley.move(way) }

  shown = valley.forecast(ahead % 8)
  firm = squares.filter(square => shown.terrain.at(square) == :snow and shown.is_firm(square))
  for (heading, is_shaded) in [("Shaded snow: ", true), ("Thawing snow: ", false)] {
    expect squares_heard(for_picture(shown), heading, shown.sled)
      == firm.filter(square => shown.terrain.is_shaded(square, shown.sun) == is_shaded)
  }
}

test "the description gives the valley's reach and its bare ground, whatever its margins" {
  rows = each("txt-osh-ooo", "xxxx-xtxt-xosh-xooo")
  expect Drawing.read(rows, "n").start().map(for_picture)
    == "The sun is in the north. From the sled: spruce 1 north and 1 west, "
      + "spruce 1 north and 1 east, hut 1 east. "
      + "Shaded snow: 1 west; 1 south and 1 west; 1 east and 1 south. Thawing snow: here. "
      + "The valley reaches 1 north, 1 east, 1 south and 1 west. Bare ground: 1 north. "
      + "Every other square within that reach is slush."
}

expect chart.read("S.H", :north).map(valley => for_snow(valley, :frozen)) == "none"

test "a drawing is described by rows and columns, with or without a sled" {
  rows = each("sbh-ooc", "obh-ooc")
  bare = "row 1, columns 4, 5, 6, 7, 8, 9; row 2, columns 4, 5, 6, 7, 8, 9; "
    + List.filled_by(7, index => "all of row {index + 3}").join("; ")
  expect for_drawing(Drawing.read(rows, "e"))
    == "The sun is in the east. Rows count from the north, and columns from the west. "
      + (if rows.has('s') { "Sled: row 1, column 1. " } else { "" })
      + "Hut: row 1, column 3. Boulder: row 1, column 2. Crate: row 2, column 3. "
      + "Bare ground: {bare}. Shaded snow: row 1, column 1; row 2, columns 1, 2. "
      + "Thawing snow: none. The rest is slush."
}
