// What the picture shows, which may be partway between two turns.
import ./compass { Sun }
import ./grid { Square, squares }
import ./terrain { Tile }
import ./valley { Snow, Valley }
import ./vector { Vector, middle_of }

// Something that stands on the ground. It belongs on `square`, and is drawn at `place`.
pub data Piece { tile: Tile, square: Square, place: Vector }

// `sun` and `heading` are bearings. `firmness` has a number for each square.
pub data Scene {
  valley: Valley,
  sun: F64,
  firmness: List<F64>,
  pieces: List<Piece>,
  sled: Vector,
  heading: F64 = 2.0,
  seconds: F64 = 0.0,
}

table firmness_of(snow: Snow) -> F64 {
  :slush   => 0.0
  :thawing => 1.0
  :frozen  => 2.0
}

pub fn Scene.new(take valley: Valley) -> Scene {
  standing = squares.filter(square => valley.terrain.at(square).height > 0)
  Scene {
    sun: F64(Int(valley.sun)),
    firmness: squares.map(square => firmness_of(valley.snow_at(square))),
    pieces: standing.map(square => Piece {
      tile: valley.terrain.at(square),
      square,
      place: middle_of(square),
    }),
    sled: middle_of(valley.sled),
    valley,
  }
}
