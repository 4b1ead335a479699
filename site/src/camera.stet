// Fits a valley to the canvas. It's seen from straight above through a fisheye lens, so the horizon
// is a circle and the sky lies all round it.
import ./grid { side, squares }
import ./terrain { Terrain }
import ./vector { Vector, middle_of }

// How far out the peaks and the sun reach, as a multiple of the horizon's radius.
const sky_reach = 1.26

// How many squares the horizon lies beyond the middle of the farthest one.
const horizon_margin = 0.85

// `center` and `radius` describe the horizon in pixels, and `scale` is the pixels across a square.
// `focus` is the point of the valley that's drawn at the center.
pub data Camera { center: Vector, radius: F64, scale: F64, focus: Vector }

pub fn Camera.new(terrain: Terrain, width: F64, height: F64) -> Camera {
  places = squares.filter(square => terrain.at(square) != :bare).map(middle_of)
  focus = Vector(midrange(places.map(place => place.x)), midrange(places.map(place => place.y)))
  farthest = places.map(place => place.minus(focus).length()).max() else 0.0
  radius = min(width, height) / 2.0 / sky_reach
  Camera {
    center: Vector(width / 2.0, height / 2.0),
    radius,
    scale: radius / (farthest + horizon_margin),
    focus,
  }
}

// Draws the whole grid at this width, in the middle of the canvas, whatever is on it.
pub fn Camera.for_grid(width: F64, height: F64, grid_width: F64) -> Camera {
  scale = grid_width / F64(side)
  focus = Vector(F64(side - 1) / 2.0, F64(side - 1) / 2.0)
  radius = scale * (focus.length() + horizon_margin)
  Camera { center: Vector(width / 2.0, height / 2.0), radius, scale, focus }
}

// The point of the valley that's drawn at a pixel.
pub fn Camera.place_at(self, pixel: Vector) -> Vector {
  pixel.minus(@center).times(1.0 / @scale).plus(@focus)
}

fn midrange(numbers: [F64]) -> F64 { ((numbers.min() else 0.0) + (numbers.max() else 0.0)) / 2.0 }
