// What stands where, and the shade that it casts.
import ./compass { Sun }
import ./grid { Square, square_count }

// A thing's height is the number of squares that its shadow covers.
pub table Tile | height: Int {
  snow         | 0
  bare         | 0
  water        | 0
  boulder      | 1
  hut          | 1
  crate        | 2
  spruce       | 3
}

const tallest = 3

pub data Terrain { tiles: List<Tile> } where tiles.size == square_count

pub fn Terrain.at(self, square: Square) -> Tile {
  claim every index in 0..square_count { square != Square.at(index) or result == @tiles[index] }
  claim square.is_on_grid() or result == :bare

  if square.is_on_grid() { @tiles[square.index()] } else { :bare }
}

// Whether something that's `distance` squares toward the sun is tall enough to hide it. At a
// distance of 0 it stands on the square itself, and so covers it.
spec fn hides_sun(terrain: Terrain, square: Square, sun: Sun, distance: Int) -> Bool {
  (x, y) = (square.x + distance * sun.dx, square.y + distance * sun.dy)
  distance >= 0
    and 0 <= x < grid.side
    and 0 <= y < grid.side
    and terrain.tiles[y * grid.side + x].height >= max(distance, 1)
}

pub fn Terrain.is_shaded(self, square: Square, sun: Sun) -> Bool {
  require square.is_on_grid()

  // A square is shaded exactly when something tall enough stands between it and the sun.
  claim result == any distance: Int { hides_sun(self, square, sun, distance) }

  for distance in 0..=tallest {
    height = @at(Square { x: square.x + distance * sun.dx, y: square.y + distance * sun.dy }).height
    if height > 0 and height >= distance {
      prove hides_sun(self, square, sun, distance)
      return true
    }
  }

  false
}
