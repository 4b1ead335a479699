import ./chart
import ./levels { levels }

fn shortest_route(valley: Valley) -> List<Direction>? {
  if find_way(valley) is :way(route) { route } else { none }
}

// Tries every sequence of moves, and remembers nothing. It gives up only where the hut is more
// squares away than there are moves left.
fn can_arrive_within(valley: Valley, moves: Int) -> Bool {
  if valley.is_home() { return true }
  hut = valley.terrain.tiles.find(:hut) else panic("no hut")
  if (hut % 9 - valley.sled.x).abs() + (hut / 9 - valley.sled.y).abs() > moves { return false }

  Direction.all.any(direction => {
    var next = copy valley
    next.move(direction) and can_arrive_within(next, moves - 1)
  })
}

test "each valley's shortest route reaches the hut in par" {
  level = levels[each(0..levels.size)]
  var valley = level.start()
  route = shortest_route(valley) else panic("no route")
  for direction in route { expect valley.move(direction) }
  expect valley.is_home() and route.size == level.par
}

test "no valley can be crossed in under par" {
  set_time_limit(120s)
  level = levels[each(0..levels.size)]
  expect can_arrive_within(level.start(), level.par)
  expect not can_arrive_within(level.start(), level.par - 1)
}

test "there's no route across open slush" {
  valley = chart.read("S.....H", :north) else panic("a faulty chart")
  expect shortest_route(valley) is none and hint([valley]) is none
}

test "a hint leads one move nearer, or back to the last position that has a way home" (
  choices: [u8; 10],
) {
  var valley = levels[6].start()
  var positions: List<Valley> = [valley]
  for choice in choices {
    if valley.move(Direction.all[choice % 4]) { positions.push(valley) }
  }

  match hint(positions) else panic("no hint") {
    :go(direction, moves_left) => {
      expect valley.move(direction)
      expect shortest_route(valley)?.size == moves_left - 1
    }
    :go_back(moves) => {
      expect shortest_route(positions[positions.size - 1 - moves]) is not none
      expect shortest_route(positions[positions.size - moves]) is none
    }
    :cannot_tell => panic("a search with no limit gave up")
  }
}

test "a search gives up only past its limit, and until then says what one with no limit does" (
  choices: [Direction; 12],
  limit: u8,
) {
  var valley = levels[7].start()
  var positions: List<Valley> = [valley]
  for way in choices {
    if valley.move(way) { positions.push(valley) }
  }

  var seen = Set<Valley>()
  found = search(valley, edit seen, Int(limit))
  expect if found == :gave_up { seen.size > limit } else { found == find_way(valley) }
  advice = hint(positions, limit: Int(limit))
  expect advice == :cannot_tell or advice == hint(positions)
}

test "a hint that passes its limit can't tell" {
  expect hint([levels[7].start()], limit: 100) == :cannot_tell
  expect hint([levels[7].start()], limit: 300) is some(:go(_, 20))
}
