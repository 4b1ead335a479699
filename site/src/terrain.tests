import ./grid { squares }

fn snowfield(things: [(Int, Int, Tile)]) -> Terrain {
  var tiles = List.filled(square_count, Tile.snow)
  for (x, y, tile) in things { tiles[Square { x, y }.index()] = tile }

  Terrain { tiles }
}

fn shade(terrain: Terrain, sun: Sun) -> List<(Int, Int)> {
  squares.filter(square => terrain.is_shaded(square, sun)).map(square => (square.x, square.y))
}

test "a shadow points away from the sun, and is as long as its thing is tall" {
  expect shade(snowfield([(4, 4, :boulder)]), :north) == [(4, 4), (4, 5)]
  expect shade(snowfield([(4, 4, :hut)]), :south) == [(4, 3), (4, 4)]
  expect shade(snowfield([(4, 4, :crate)]), :east) == [(2, 4), (3, 4), (4, 4)]
  expect shade(snowfield([(4, 4, :spruce)]), :southwest) == [(7, 1), (6, 2), (5, 3), (4, 4)]
}

test "flat ground casts no shade" (sun: Sun) {
  expect shade(snowfield([(4, 4, :water), (5, 5, :bare)]), sun).is_empty()
}

test "a shadow doesn't wrap round the edge" {
  expect shade(snowfield([(8, 4, :spruce)]), :west) == [(8, 4)]
}

test "a long shadow passes over water and lower things" {
  terrain = snowfield([(0, 0, :spruce), (1, 0, :boulder), (2, 0, :water)])
  expect shade(terrain, :west) == [(0, 0), (1, 0), (2, 0), (3, 0)]
}
