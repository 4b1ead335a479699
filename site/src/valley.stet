// A valley at one moment, and the moves that change it.
import ./compass { Direction, Sun }
import ./grid { Square, square_count }
import ./terrain { Terrain, Tile }

// Thawing snow has had one turn of sun, and still bears a sled.
pub type Snow = frozen | thawing | slush

table weathered(snow: Snow, is_shaded: Bool) -> Snow {
  _       | true  => :frozen
  :frozen | false => :thawing
  _       | false => :slush
}

// Sunlit snow softens over two turns, and shade firms it up again.
claim weathered(:frozen, false) != :slush
claim every snow: Snow { weathered(weathered(snow, false), false) == :slush }
claim every snow: Snow { weathered(snow, true) == :frozen }

// Why the sled can't go somewhere.
pub type Refusal = slush | obstacle(Tile) | stuck_crate | already_home

pub type Valley {
  pub readonly terrain: Terrain,
  pub readonly sun: Sun,
  pub readonly sled: Square,
  snow: List<Snow>,
}
  claim @snow.size == square_count
  // The snow that's frozen is exactly the snow that's in the shade.
  claim every index in 0..square_count {
    (@snow[index] == :frozen) == @terrain.is_shaded(Square.at(index), @sun)
  }
  // The sled is never in the water, on bare ground, off the map or inside anything but the hut.
  claim @terrain.at(@sled) is :snow | :hut

pub fn Valley.new(take terrain: Terrain, sun: Sun, sled: Square) -> Valley {
  require terrain.at(sled) is :snow | :hut
  claim result.terrain == terrain and result.sun == sun and result.sled == sled
  claim every index in 0..square_count {
    square = Square.at(index)
    result.is_firm(square)
      == (terrain.is_shaded(square, sun) or terrain.is_shaded(square, sun.after(-1)))
  }

  Valley { snow: starting_snow(terrain, sun), terrain, sun, sled }
}

// The sun was circling before the sled came, so the snow starts with last turn's shade in it.
pub fn starting_snow(terrain: Terrain, sun: Sun) -> List<Snow> {
  earlier = weather(List.filled(square_count, Snow.slush), terrain, sun.after(-1))
  weather(earlier, terrain, sun)
}

fn weather(snow: [Snow], terrain: Terrain, sun: Sun) -> List<Snow> {
  require snow.size == square_count

  List.filled_by(
    square_count,
    index => weathered(snow[index], terrain.is_shaded(Square.at(index), sun)),
  )
}

pub fn Valley.snow_at(self, square: Square) -> Snow {
  require square.is_on_grid()
  claim (result == :frozen) == @terrain.is_shaded(square, @sun)

  @snow[square.index()]
}

pub fn Valley.is_firm(self, square: Square) -> Bool {
  square.is_on_grid() and @snow_at(square) != :slush
}

pub fn Valley.is_home(self) -> Bool {
  claim result == (@terrain.tiles[@sled.index()] == :hut)

  @terrain.at(@sled) == :hut
}

pub fn Valley.refusal(self, direction: Direction) -> Refusal? {
  spec ahead = @sled.next(direction)

  // The player is never given a reason that isn't so.
  claim if result is some(reason) {
    match reason {
      :already_home => @is_home()
      :obstacle(thing) =>
        @terrain.at(ahead) == thing and thing is :bare | :water | :boulder | :spruce
      :slush => @terrain.at(ahead) == :snow and @snow_at(ahead) == :slush
      :stuck_crate => @terrain.at(ahead) == :crate and @terrain.at(ahead.next(direction)) != :snow
    }
  }

  if @is_home() { return :already_home }
  target = @sled.next(direction)
  tile = @terrain.at(target)
  if tile is not :snow | :crate | :hut { return :obstacle(tile) }
  if not @is_firm(target) { return :slush }
  if tile == :crate and @terrain.at(target.next(direction)) != :snow { return :stuck_crate }

  none
}

pub fn Valley.can_move(self, direction: Direction) -> Bool { @refusal(direction) is none }

// There's no waiting in place, so a sled that has no move is there for good.
pub fn Valley.is_stranded(self) -> Bool {
  claim result == (not @is_home() and every direction: Direction { not @can_move(direction) })

  not @is_home() and not Direction.all.any(direction => @can_move(direction))
}

// Slides the sled one square, with any crate that's in its way, and then moves the sun on.
pub fn Valley.move(edit self, direction: Direction) -> Bool {
  spec start = old self
  spec target = start.sled.next(direction)
  spec beyond = target.next(direction)
  spec is_push = start.terrain.at(target) == :crate
  spec is_clear = if is_push {
    start.terrain.at(beyond) == :snow
  } else {
    start.terrain.at(target) is :snow | :hut
  }

  claim result == (not start.is_home() and is_clear and start.is_firm(target))
  claim if result { @sled == target and @sun == start.sun.after(1) } else { identical(self, start) }

  // The sled enters only snow that is firm when the move begins.
  claim @sled == start.sled or start.is_firm(@sled)

  // Snow is slush exactly when the sun has been on it for both of the last two turns.
  claim if result {
    every index in 0..square_count {
      square = Square.at(index)
      @is_firm(square)
        == (@terrain.is_shaded(square, @sun) or start.terrain.is_shaded(square, start.sun))
    }
  }

  // A pushed crate goes one square on, and nothing else appears, vanishes or moves.
  claim every index in 0..square_count {
    @terrain.tiles[index]
      == if result and is_push and index == target.index() {
        Tile.snow
      } else if result and is_push and index == beyond.index() {
        Tile.crate
      } else {
        start.terrain.tiles[index]
      }
  }

  if not @can_move(direction) { return false }
  @sled = @sled.next(direction)
  if @terrain.at(@sled) == :crate {
    @terrain.tiles.swap(@sled.index(), @sled.next(direction).index())
  }

  @sun = @sun.after(1)
  @snow = weather(@snow, @terrain, @sun)
  true
}

// The valley after a move, which is the same valley if that move is refused.
pub spec fn moved(valley: Valley, direction: Direction) -> Valley {
  var after = valley
  _ = after.move(direction)
  after
}

// The valley that a route leads to, or none if one of its moves is refused.
pub spec fn played(start: Valley, route: [Direction]) -> Valley? {
  last = route.last() else return start
  before = try played(start, route[..route.size - 1])
  if before.can_move(last) { moved(before, last) } else { none }
}

// If a route can be played, so can its first moves.
pub proof fn plays_partway(start: Valley, route: [Direction], turn: Int) {
  require played(start, route) is not none and 0 <= turn <= route.size
  claim played(start, route[..turn]) is not none

  if turn < route.size { plays_partway(start, route[..route.size - 1], turn) }
}

// The valley as it will be after this many moves, if none of them pushes a crate.
pub fn Valley.forecast(self, moves: Size) -> Valley {
  claim if moves == 0 { result == self }
  claim result.sun == @sun.after(moves) and result.terrain == @terrain and result.sled == @sled

  if moves == 0 { self } else { Valley(@terrain, @sun.after(moves), @sled) }
}

// The forecast comes true. A slide leaves the snow of every later turn as firm as was foretold.
pub proof fn forecast_comes_true(before: Valley, direction: Direction, later: u8) {
  spec after = moved(before, direction)
  claim if before.can_move(direction) and after.terrain == before.terrain {
    every index in 0..square_count {
      square = Square.at(index)
      after.forecast(later).is_firm(square) == before.forecast(Int(later) + 1).is_firm(square)
    }
  }
}

// Whether none of a route's moves goes into a crate.
pub spec fn only_slides(start: Valley, route: [Direction]) -> Bool {
  every turn in 0..route.size {
    played(start, route[..turn]) is some(before)
      and before.terrain.at(before.sled.next(route[turn])) != :crate
  }
}

// A forecast doesn't say where the sled will be. All the rest has to be right.
pub spec fn Valley.foretells(self, real: Valley) -> Bool {
  @sun == real.sun and @terrain == real.terrain and @snow == real.snow
}

// Whichever way the sled slides, and however far, those moves make the valley that was forecast.
pub proof fn forecast_matches_play(start: Valley, route: [Direction]) {
  require only_slides(start, route)
  claim if played(start, route) is some(real) { start.forecast(route.size).foretells(real) }

  if route.size > 0 { forecast_matches_play(start, route[..route.size - 1]) }
}
