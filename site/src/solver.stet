// Finds the way to the hut, for hints.
import ./compass { Direction }
import ./valley { Valley }

pub type Hint = go(direction: Direction, moves_left: Int) | go_back(moves: Int)

data Branch { valley: Valley, route: List<Direction> }

// Gives a shortest route to the hut, or none if there's no way there. It searches breadth first,
// and leaves out any position that has been seen.
fn search(start: Valley, edit seen: Set<Valley>) -> List<Direction>? {
  var queue = Deque<Branch>()
  queue.push_back(Branch { valley: start, route: [] })
  seen.add(start)
  while queue.pop_front() is some(branch) {
    if branch.valley.is_home() { return branch.route }
    for direction in Direction.all {
      var valley = copy branch.valley
      if valley.move(direction) and seen.add(valley) {
        queue.push_back(Branch { valley, route: branch.route + [direction] })
      }
    }
  }

  none
}

// Advises someone who has been through these positions, and is now in the last of them.
pub fn hint(positions: [Valley]) -> Hint? {
  // All that a failed search saw is a dead end, so the next search needn't look there again.
  var seen = Set<Valley>()
  for moves_back, valley in positions.reversed() {
    route = search(valley, edit seen) else continue
    return if moves_back > 0 { :go_back(moves_back) } else { :go(try route.first(), route.size) }
  }

  none
}
