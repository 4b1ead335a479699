// Reads a valley from a chart, which has a line for each row and a character for each square.
import ./compass { Sun }
import ./grid { Square, square_count }
import ./terrain { Terrain, Tile }
import ./valley { Valley }

table tile_for(symbol: u8) -> Tile? {
  '.' or 'S' => :snow
  ' '        => :bare
  '~'        => :water
  'o'        => :boulder
  'H'        => :hut
  '#'        => :crate
  'T'        => :spruce
  else       => none
}

// Gives none unless the chart fits the grid, and has one sled and one hut.
pub fn read(chart: Str, sun: Sun) -> Valley? {
  var tiles = List.filled(square_count, Tile.bare), sleds = List<Square>()
  for y, line in chart.lines() {
    for x, symbol in line.bytes {
      square = Square { x, y }
      if not square.is_on_grid() { return none }
      tiles[square.index()] = try tile_for(symbol)
      if symbol == 'S' { sleds.push(square) }
    }
  }

  if sleds.size != 1 or tiles.count(tile => tile == :hut) != 1 { return none }

  Valley(Terrain { tiles }, sun, sleds[0])
}

expect read(" .H\n.S", :north)?.sled == Square { x: 1, y: 1 }

test "a faulty chart is refused" {
  expect read(each("", "S.", ".H", "SSH", "SHH", "S?H", "S........H"), :north) is none
}
