// Why the breadth-first search finds a shortest way, and misses none.
part of solver

// Where the first `count` directions lead from this position has been seen.
spec fn has_tried(valley: Valley, count: Int, seen: Set<Valley>) -> Bool {
  every way: Direction {
    if Int(way) < count and valley.can_move(way) { seen.has(moved(valley, way)) }
  }
}

spec fn is_explored(valley: Valley, seen: Set<Valley>) -> Bool {
  not valley.is_home() and has_tried(valley, 4, seen)
}

// None of these positions is the hut, and no move leads out of them.
spec fn is_closed(seen: Set<Valley>) -> Bool {
  every valley: Valley { not seen.has(valley) or is_explored(valley, seen) }
}

// A position that has been seen has been explored, or is waiting to be.
spec fn is_accounted_for(valley: Valley, seen: Set<Valley>, queue: [Branch]) -> Bool {
  not seen.has(valley)
    or is_explored(valley, seen)
    or any branch in queue { branch.valley == valley }
}

spec fn takes_at_least(start: Valley, end: Valley, moves: Int) -> Bool {
  opaque
  every route: List<Direction> { played(start, route) != end or route.size >= moves }
}

// Each branch has a shortest route to its position. They're `depth` moves long, and then one more.
spec fn is_frontier(queue: [Branch], start: Valley, depth: Int) -> Bool {
  (every branch in queue {
    played(start, branch.route) == branch.valley
      and takes_at_least(start, branch.valley, branch.route.size)
      and depth <= branch.route.size <= depth + 1
  })
    and every later in 0..queue.size {
      every earlier in 0..later { queue[earlier].route.size <= queue[later].route.size }
    }
}

// Every position within `depth` moves has been seen, and none that's nearer is the hut.
spec fn covers(seen: Set<Valley>, start: Valley, depth: Int) -> Bool {
  opaque
  every route: List<Direction> {
    if route.size <= depth and played(start, route) is some(end) {
      seen.has(end) and (route.size == depth or not end.is_home())
    }
  }
}

// Whatever has been seen but not explored is at least `depth` moves away.
spec fn is_explored_to(seen: Set<Valley>, start: Valley, depth: Int) -> Bool {
  seen.has(start) and every known: Valley {
    not seen.has(known) or is_explored(known, seen) or takes_at_least(start, known, depth)
  }
}

proof fn stays_among_seen(seen: Set<Valley>, start: Valley, depth: Int, route: [Direction]) {
  require is_explored_to(seen, start, depth) and route.size <= depth
  claim if played(start, route) is some(end) { seen.has(end) }

  if route.size > 0 {
    stays_among_seen(seen, start, depth, route[..route.size - 1])
  }
}

proof fn has_seen_all_nearer(seen: Set<Valley>, start: Valley, depth: Int) {
  require is_explored_to(seen, start, depth)
  claim covers(seen, start, depth)

  prove every route: List<Direction> {
    if route.size <= depth and played(start, route) is some(end) { seen.has(end) }
  }
}

proof fn has_no_way_out(seen: Set<Valley>, start: Valley) {
  require is_closed(seen) and seen.has(start)
  claim is_dead_end(start)

  prove every route: List<Direction> { not leads_home(start, route) } by {
    stays_among_seen(seen, start, route.size, route)
  }
}

// The first branch is the nearest, so all that's nearer than it has been explored.
proof fn pops_nearest(queue: [Branch], seen: Set<Valley>, start: Valley, depth: Int) {
  require seen.has(start) and is_frontier(queue, start, depth) and queue.size > 0
  require every known: Valley { is_accounted_for(known, seen, queue) }

  spec first = queue[0]
  claim played(start, first.route) == first.valley
  claim is_frontier(queue[1..], start, first.route.size) and covers(seen, start, first.route.size)
  claim every known: Valley {
    known == first.valley or is_accounted_for(known, seen, queue[1..])
  }

  has_seen_all_nearer(seen, start, first.route.size)
}

proof fn is_new_only_if_farther(seen: Set<Valley>, start: Valley, depth: Int, found: Valley) {
  require covers(seen, start, depth)
  claim seen.has(found) or takes_at_least(start, found, depth + 1)
}
