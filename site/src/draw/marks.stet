// What's drawn over the valley to help the player plan. The unit here is one square.
import browser
import math { tau }
import ../compass { Direction }
import ../grid { Square, squares }
import ../scene { Scene }
import ../vector { Vector, along, middle_of }
import ./shapes { Pen, at, disc, label, line, polygon }

pub fn draw_tracks(pen: Pen, scene: Scene, path: [Square]) {
  // The last stretch ends at the sled, which may still be on its way.
  behind = path[..path.size - 1].map(square => (F64(square.x), F64(square.y)))
  pen.save()
  pen.set_line_dash([0.001, 0.124])
  line(pen, "#8e1f3070", 0.045, behind + [(scene.sled.x, scene.sled.y)])
  pen.restore()
}

// Puts a snowflake on the open snow that the next move will shade, unless that move is a push.
pub fn draw_coming_shade(pen: Pen, scene: Scene) {
  valley = scene.valley else return
  if valley.is_home() { return }
  for square in squares {
    is_open = valley.terrain.at(square) == :snow and square != valley.sled
    if is_open and valley.terrain.is_shaded(square, valley.sun.after(1)) {
      at(pen, top_of(square), () => draw_snowflake(pen))
    }
  }
}

fn draw_snowflake(pen: Pen) {
  for arm in 0..3 {
    tip = along(F64(arm) * 8.0 / 6.0).times(0.13)
    line(pen, "#3a55b8", 0.038, [(tip.x, tip.y), (-tip.x, -tip.y)])
  }
}

pub fn draw_choices(pen: Pen, scene: Scene, hinted: Direction?) {
  valley = scene.valley else return
  if valley.is_stranded() {
    at(pen, scene.sled.plus(Vector(0.3, -0.6)), () => draw_alarm(pen))
  }

  for direction in Direction.all {
    if not valley.can_move(direction) { continue }
    at(pen, top_of(valley.sled.next(direction)), () => {
      if hinted == direction { draw_halo(pen, scene.seconds) }
      draw_arrow(pen, direction)
    })
  }
}

fn draw_alarm(pen: Pen) {
  polygon(pen, "#e23b38", [(-0.16, 0.05), (-0.19, 0.23), (0.0, 0.15)])
  disc(pen, "#e23b38", 0.0, 0.0, 0.19)
  label(pen, "#ffffff", 0.27, "!")
}

fn draw_halo(pen: Pen, seconds: F64) {
  disc(pen, "#ffc53d70", 0.0, 0.0, 0.38 + 0.04 * (seconds * 4.0).sin())
  disc(pen, "#ffc53d", 0.0, 0.0, 0.28)
}

fn draw_arrow(pen: Pen, direction: Direction) {
  disc(pen, "#1d225240", 0.0, 0.02, 0.185)
  disc(pen, "#ffffff", 0.0, 0.0, 0.175)
  pen.rotate(F64(Int(direction)) * tau / 4.0)
  polygon(pen, "#e23b38", [(0.0, -0.12), (0.1, 0.085), (0.0, 0.05), (-0.1, 0.085)])
}

fn top_of(square: Square) -> Vector { middle_of(square).plus(Vector(0.0, -0.02)) }
