import ./chart
import ./levels { levels }

// Follows the directions after a heading, as a listener would.
fn squares_heard(description: Str, heading: Str, sled: Square) -> List<Square> {
  list = (description.cut_text(heading).1 else panic("there's no such heading")).cut('.').0
  var heard = List<Square>()
  if list == "none" { return heard }
  for place in list.split_text("; ") {
    var square = sled
    for leg in place.split_text(" and ") {
      (count, some(name)) = leg.cut(' ') else continue
      way = Direction.from_name(name) else panic("that's no direction")
      for _ in 0..(count.to_int() else panic("that's no count")) { square = square.next(way) }
    }

    heard.push(square)
  }

  heard.sorted_by(square => square.index())
}

test "a listener finds just the open snow that's shaded, and that's thawing" (
  choice: u8,
  route: [Direction; 30],
  ahead: u8,
) {
  var valley = levels[choice % levels.size].start()
  for way in route { _ = valley.move(way) }

  shown = valley.forecast(ahead % 8)
  firm = squares.filter(square => shown.terrain.at(square) == :snow and shown.is_firm(square))
  for (heading, is_shaded) in [("Shaded snow: ", true), ("Thawing snow: ", false)] {
    expect squares_heard(for_picture(shown), heading, shown.sled)
      == firm.filter(square => shown.terrain.is_shaded(square, shown.sun) == is_shaded)
  }
}

expect chart.read("S.H", :north).map(valley => for_snow(valley, :frozen)) == "none"
