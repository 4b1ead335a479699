import ./levels { levels }

test "the path and the positions follow the moves that were made, and leave out a refused one" {
  var trip = Trip(levels[0].start())
  expect trip.path() == [Square { x: 0, y: 2 }] and trip.positions() == [trip.start]
  expect trip.move(:east) and not trip.move(:east) and trip.move(:north)
  expect trip.path().map(square => (square.x, square.y)) == [(0, 2), (1, 2), (1, 1)]
  expect trip.positions().map(valley => valley.sun) == [:east, :southeast, :south]
}
