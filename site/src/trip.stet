// One attempt at a valley.
import ./compass { Direction }
import ./grid { Square }
import ./valley { Valley, moved, played, plays_partway }

pub type Trip {
  pub readonly start: Valley,
  pub readonly valley: Valley,
  pub readonly route: List<Direction>,
}
  // The valley is the start with the route played, and the rules allowed every move of it.
  claim played(@start, @route) == @valley
  // The sun keeps step with the count of moves, so eight of them bring it back to where it began.
  claim @valley.sun == @start.sun.after(@route.size)
  claim (@valley.sun == @start.sun) == (@route.size % 8 == 0)

pub fn Trip.new(take start: Valley) -> Trip {
  claim result.start == start and result.valley == start and result.route.is_empty()

  Trip { valley: start, start, route: [] }
}

// The trip has made this route's moves, up to the first that the rules refuse.
pub spec fn Trip.has_followed(self, route: [Direction]) -> Bool {
  @route.size <= route.size
    and @route == route[..@route.size]
    and (@route.size == route.size or not @valley.can_move(route[@route.size]))
}

pub fn Trip.along(take start: Valley, route: [Direction]) -> Trip {
  claim result.start == start and result.has_followed(route)
  claim played(start, route) is none or result.route == route

  var trip = Trip(start)
  for direction in route {
    if not trip.move(direction) { break }
  }

  trip
}

// The trip that a saved route leaves to be finished. One that ended at the hut starts afresh.
pub fn Trip.unfinished(start: Valley, route: [Direction]) -> Trip {
  claim result.start == start and (result.route.is_empty() or not result.valley.is_home())
  claim if played(start, route) is some(end) {
    if end.is_home() { result.route.is_empty() } else { result.route == route }
  }

  trip = Trip.along(start, route)
  if trip.valley.is_home() { Trip(start) } else { trip }
}

pub fn Trip.move(edit self, direction: Direction) -> Bool {
  claim result == (old @valley).can_move(direction) and @start == old @start
  claim @valley == moved(old @valley, direction)

  // A move that's refused costs nothing.
  claim if result { @route == old @route + [direction] } else { identical(self, old self) }

  if not @valley.move(direction) { return false }
  @route.push(direction)
  true
}

// The valley at the start, and after each move.
pub fn Trip.positions(self) -> List<Valley> {
  claim result.size == @route.size + 1 and result[@route.size] == @valley
  claim every turn in 0..result.size { played(@start, @route[..turn]) == result[turn] }

  var valley = copy @start
  var positions: List<Valley> = [valley]
  for done, direction in @route {
    invariant positions.size == done + 1 and positions[done] == valley
    invariant every turn in 0..=done { played(@start, @route[..turn]) == positions[turn] }

    if not valley.move(direction) { panic("a move that was made can't be made again") }
    positions.push(valley)
  }

  positions
}

// The squares that the sled has stood on, in order.
pub fn Trip.path(self) -> List<Square> {
  claim result.size == @route.size + 1 and result[@route.size] == @valley.sled
  claim every turn in 0..result.size { played(@start, @route[..turn])?.sled == result[turn] }

  var path: List<Square> = [@start.sled]
  for done, direction in @route {
    invariant path.size == done + 1
    invariant every turn in 0..=done { played(@start, @route[..turn])?.sled == path[turn] }

    proof plays_partway(@start, @route, done + 1)
    path.push(path[done].next(direction))
  }

  path
}
