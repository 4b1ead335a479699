// Every valley is laid out on the same grid. A small one leaves the rest of it bare.
import ./compass { Direction }

pub const side = 9
pub const square_count = side * side

// A square may lie off the grid, as the one beyond an edge does.
pub data Square { x: Int, y: Int }

pub const squares: List<Square> = List.filled_by(square_count, index => Square.at(index))

// The squares are numbered in reading order.
pub fn Square.at(index: Int) -> Square { Square { x: index % side, y: index / side } }

pub fn Square.index(self) -> Int { @y * side + @x }

pub fn Square.is_on_grid(self) -> Bool { 0 <= @x < side and 0 <= @y < side }

pub fn Square.next(self, direction: Direction) -> Square {
  Square { x: @x + direction.dx, y: @y + direction.dy }
}

// The rules' claims go over the numbers, so each square on the grid has to have exactly one.
pub proof fn numbers_each_square_once(index: Int, square: Square) {
  claim if 0 <= index < square_count {
    Square.at(index).is_on_grid() and Square.at(index).index() == index
  }

  claim if square.is_on_grid() {
    0 <= square.index() < square_count and Square.at(square.index()) == square
  }
}

expect squares[11] == Square { x: 2, y: 1 } and squares[11].index() == 11
expect not Square { x: 8, y: 0 }.next(:east).is_on_grid()
