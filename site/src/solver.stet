// Finds the way to the hut, for hints and pars.
import ./compass { Direction }
import ./valley { Valley, moved, played }

part proofs/solver

// How many positions a search of a made valley has to see before it may give up.
pub const search_limit = 10_000

pub type Hint = go(direction: Direction, moves_left: Int) | go_back(moves: Int) | cannot_tell

pub type Finding = way(List<Direction>) | no_way | gave_up

data Branch { valley: Valley, route: List<Direction> }

pub spec fn leads_home(start: Valley, route: [Direction]) -> Bool {
  played(start, route) is some(end) and end.is_home()
}

pub spec fn is_shortest_way(start: Valley, route: [Direction]) -> Bool {
  leads_home(start, route)
    and every other: List<Direction> { not leads_home(start, other) or other.size >= route.size }
}

pub spec fn is_dead_end(valley: Valley) -> Bool {
  every route: List<Direction> { not leads_home(valley, route) }
}

// Looks for a shortest route to the hut. It searches breadth first, and leaves out any position
// that has been seen.
fn search(start: Valley, edit seen: Set<Valley>, limit: Int?) -> Finding {
  proved require is_closed(seen)
  claim match result {
    :way(route) => is_shortest_way(start, route)
    :no_way => is_dead_end(start) and is_closed(seen)
    :gave_up => limit is some(most) and seen.size > most
  }

  var queue = Deque<Branch>()
  queue.push_back(Branch { valley: start, route: [] })
  seen.add(start)
  spec var depth = 0
  spec var waiting = queue.items()
  while queue.pop_front() is some(branch) {
    invariant waiting == queue.items() and seen.has(start) and is_frontier(waiting, start, depth)

    // This is why an empty queue means that there's no way home.
    invariant every known: Valley { is_accounted_for(known, seen, waiting) }

    proof pops_nearest(waiting, seen, start, depth)
    spec depth = branch.route.size
    if branch.valley.is_home() { return :way(branch.route) }
    if limit is some(most) and seen.size > most { return :gave_up }
    for tried, direction in Direction.all {
      invariant seen.has(start)
        and is_frontier(queue.items(), start, depth)
        and covers(seen, start, depth)
      invariant has_tried(branch.valley, tried, seen)
      invariant every known: Valley {
        known == branch.valley or is_accounted_for(known, seen, queue.items())
      }

      proof is_new_only_if_farther(seen, start, depth, moved(branch.valley, direction))
      var valley = copy branch.valley
      if valley.move(direction) and seen.add(valley) {
        queue.push_back(Branch { valley, route: branch.route + [direction] })
        prove queue.items()[queue.size - 1].valley == moved(branch.valley, direction)
        prove played(start, queue.items()[queue.size - 1].route) == moved(branch.valley, direction)
      }
    }

    spec waiting = queue.items()
  }

  proof has_no_way_out(seen, start)
  :no_way
}

pub fn find_way(start: Valley, limit: Int? = none) -> Finding {
  claim match result {
    :way(route) => is_shortest_way(start, route)
    :no_way => is_dead_end(start)
    :gave_up => limit is not none
  }

  var seen = Set<Valley>()
  search(start, edit seen, limit)
}

// Advises someone who has been through these positions, and is now in the last of them.
pub fn hint(positions: [Valley], limit: Int? = none) -> Hint? {
  spec now = positions.size - 1
  claim match result {
    // It names the first move of a shortest way home, and that way's length.
    some(:go(way, moves_left)) => any route: List<Direction> {
      is_shortest_way(positions[now], route) and route.first() == way and route.size == moves_left
    }
    // It sends the player back only from a dead end, and just to the latest position with a way.
    some(:go_back(moves)) => 0 < moves <= now
      and not is_dead_end(positions[now - moves])
      and every back in 0..moves { is_dead_end(positions[now - back]) }
    some(:cannot_tell) => limit is not none
    // It has nothing to say only at the hut, or if there never was a way.
    none => (every turn in 0..=now { is_dead_end(positions[turn]) }) or positions[now].is_home()
  }

  // All that a failed search saw is a dead end, so the next search needn't look there again.
  var seen = Set<Valley>()
  for moves_back, valley in positions.reversed() {
    route = match search(valley, edit seen, limit) {
      :way(found) => found
      :no_way => continue
      :gave_up => return :cannot_tell
    }

    return if moves_back > 0 { :go_back(moves_back) } else { :go(try route.first(), route.size) }
  }

  none
}
