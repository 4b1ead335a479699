// One attempt at a valley.
import ./compass { Direction }
import ./grid { Square }
import ./valley { Valley }

pub type Trip {
  pub readonly start: Valley,
  pub readonly valley: Valley,
  pub readonly route: List<Direction>,
}
  // The sun keeps step with the count of moves, so eight of them bring it back to where it began.
  claim @valley.sun == @start.sun.after(@route.size)
  claim (@valley.sun == @start.sun) == (@route.size % 8 == 0)

pub fn Trip.new(take start: Valley) -> Trip { Trip { valley: start, start, route: [] } }

pub fn Trip.move(edit self, direction: Direction) -> Bool {
  claim result == (old @valley).can_move(direction) and @start == old @start

  // A move that's refused costs nothing.
  claim if result { @route == old @route + [direction] } else { identical(self, old self) }

  if not @valley.move(direction) { return false }
  @route.push(direction)
  true
}

// The valley at the start, and after each move.
pub fn Trip.positions(self) -> List<Valley> {
  var valley = copy @start
  var positions: List<Valley> = [valley]
  for direction in @route {
    if not valley.move(direction) { panic("a move that was made can't be made again") }
    positions.push(valley)
  }

  positions
}

// The squares that the sled has stood on, in order.
pub fn Trip.path(self) -> List<Square> {
  var path: List<Square> = [@start.sled]
  for turn, direction in @route { path.push(path[turn].next(direction)) }

  path
}
