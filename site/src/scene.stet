// What the picture shows, which may be partway between two turns.
import ./compass { Direction, Sun }
import ./drawing { Drawing }
import ./grid { Square, squares }
import ./terrain { Terrain, Tile }
import ./valley { Snow, Valley, starting_snow }
import ./vector { Vector, middle_of }

// The share of a gap that's left after a second is e to the minus this.
const briskness = 9.0

// How long the sparks fly when the sled reaches the hut.
pub const welcome_seconds = 2.0

// Something that stands on the ground. It belongs on `square`, and is drawn at `place`.
pub data Piece { tile: Tile, square: Square, place: Vector }

// `sun` and `heading` are bearings. `firmness` has a number for each square. There's no `valley`
// in a drawing that has no sled.
pub data Scene {
  terrain: Terrain,
  valley: Valley? = none,
  sun: F64,
  firmness: List<F64>,
  pieces: List<Piece>,
  sled: Vector = Vector(0.0, 0.0),
  heading: F64 = 2.0,
  seconds: F64 = 0.0,
  seconds_home: F64 = 0.0,
}

table firmness_of(snow: Snow) -> F64 {
  :slush   => 0.0
  :thawing => 1.0
  :frozen  => 2.0
}

pub fn Scene.new(take valley: Valley) -> Scene {
  land = landscape(valley.terrain, valley.sun, squares.map(square => valley.snow_at(square)))
  Scene { ..land, sled: middle_of(valley.sled), valley }
}

// What play would start with.
pub fn Scene.of(drawing: Drawing) -> Scene {
  if drawing.start() is some(valley) { return Scene(valley) }
  landscape(drawing.terrain(), drawing.sun, starting_snow(drawing.terrain(), drawing.sun))
}

fn landscape(terrain: Terrain, sun: Sun, snow: [Snow]) -> Scene {
  standing = squares.filter(square => terrain.at(square).height > 0)
  Scene {
    terrain,
    sun: F64(Int(sun)),
    firmness: snow.map(firmness_of),
    pieces: standing.map(square => Piece {
      tile: terrain.at(square),
      square,
      place: middle_of(square),
    }),
  }
}

// Eases everything toward where it belongs. The picture chases the game and never holds it up, so
// quick moves and undos need no queue.
pub fn Scene.follow(edit self, valley: Valley, facing: Direction, seconds: F64) {
  @terrain = valley.terrain
  @valley = valley
  @reassign_crates()
  share = 1.0 - (-briskness * seconds).exp()
  @sun = turned(@sun, F64(Int(valley.sun)), share)
  @heading = turned(@heading, F64(Int(facing)) * 2.0, min(share * 2.0, 1.0))
  @sled = slid(@sled, valley.sled, share)
  for edit piece in @pieces { piece.place = slid(piece.place, piece.square, share) }
  for index, square in squares {
    @firmness[index] = eased(@firmness[index], firmness_of(valley.snow_at(square)), share)
  }

  @seconds += seconds
  @seconds_home = if valley.is_home() { min(@seconds_home + seconds, welcome_seconds) } else { 0.0 }
}

// The scene once everything has come to rest.
pub fn Scene.still(valley: Valley, facing: Direction) -> Scene {
  var scene = Scene(valley)
  scene.follow(valley, facing, 10.0)
  scene
}

// Jolts the sled toward a square that it can't enter. It slides back by itself.
pub fn Scene.bump(edit self, direction: Direction) {
  valley = @valley else return
  @sled = middle_of(valley.sled).plus(Vector(F64(direction.dx), F64(direction.dy)).times(0.22))
}

// Crates are all alike, so one whose square has emptied goes to a square that has gained one.
fn Scene.reassign_crates(edit self) {
  terrain = @terrain
  var gained = squares.filter(
    square => terrain.at(square) == :crate and not @pieces.any(piece => piece.square == square)
  )
  for edit piece in @pieces {
    if terrain.at(piece.square) != piece.tile {
      piece.square = gained.pop() else panic("a piece has vanished")
    }
  }
}

fn eased(from: F64, to: F64, share: F64) -> F64 {
  next = from + (to - from) * share
  if (to - next).abs() < 0.002 { to } else { next }
}

fn slid(from: Vector, to: Square, share: F64) -> Vector {
  Vector(eased(from.x, F64(to.x), share), eased(from.y, F64(to.y), share))
}

// Eases a bearing by the shorter way round.
fn turned(from: F64, to: F64, share: F64) -> F64 {
  gap = (to - from + 4.0).floor_mod(8.0) - 4.0
  eased(to - gap, to, share).floor_mod(8.0)
}
