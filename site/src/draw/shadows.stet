// The shadows that swing round with the sun. The unit here is one square.
import browser
import ../scene { Scene }
import ../terrain { Tile }
import ../vector { along }
import ./shapes { Pen, at, polygon }

// One edge of a shadow. Each corner is a share of the shadow's length, and its half width there.
fn profile(tile: Tile) -> List<(F64, F64)> {
  match tile {
    :spruce => [
      (0.0, 0.07), (0.1, 0.07), (0.09, 0.38), (0.42, 0.2), (0.41, 0.33), (0.7, 0.15), (0.69, 0.26),
      (1.0, 0.0),
    ]
    :boulder => [(0.0, 0.32), (0.55, 0.33), (0.8, 0.27), (0.95, 0.15), (1.0, 0.04)]
    :hut => [(0.0, 0.35), (0.8, 0.35), (1.0, 0.0)]
    else => [(0.0, 0.3), (0.95, 0.3)]
  }
}

pub fn draw(pen: Pen, scene: Scene) {
  away = along(scene.sun + 4.0)

  // A shadow covers as many squares on a diagonal as it does on a row, so it's longer there.
  stride = 1.0 / max(away.x.abs(), away.y.abs())
  for piece in scene.pieces {
    length = (F64(piece.tile.height) + 0.36) * stride
    left = profile(piece.tile).map(((share, width)) => (share * length, width))
    right = left.reversed().map(((x, y)) => (x, -y))
    at(pen, piece.place, () => {
      pen.rotate(away.y.atan2(away.x))
      polygon(pen, "#2b41a452", left + right)
    })
  }
}
