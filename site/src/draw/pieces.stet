// The things that stand on the ground, each drawn round the middle of its square.
import browser
import ../scene { Piece, Scene }
import ../vector { along }
import ./color { Color, blend }
import ./shapes { Pen, at, block, disc, line, oval, polygon }

// How much sun is on a thing's left, front and right, each from 0 to 1.
data Light { left: F64, front: F64, right: F64 }

pub fn draw(pen: Pen, piece: Piece, scene: Scene) {
  sun = along(scene.sun)
  light = Light {
    left: (1.0 - sun.x) / 2.0,
    front: (1.0 + sun.y) / 2.0,
    right: (1.0 + sun.x) / 2.0,
  }

  at(pen, piece.place, () => {
    oval(pen, "#2b41a440", 0.0, 0.2, 0.39, 0.16)
    match piece.tile {
      :boulder => draw_boulder(pen, light)
      :crate => draw_crate(pen, light)
      :spruce => draw_spruce(pen, light)
      :hut => draw_hut(pen, light, scene.seconds)
      :snow | :bare | :water => {}
    }
  })
}

fn snow_color(light: F64) -> Text { blend(0xcfdcfa, 0xfffaf0, light) }

fn draw_boulder(pen: Pen, light: Light) {
  (dark, bright) = (0x3b3d5c, 0xa79aa0)
  polygon(pen, blend(dark, bright, light.left), [
    (-0.36, 0.18), (-0.33, -0.12), (-0.17, -0.36), (0.0, -0.2), (0.0, 0.28), (-0.17, 0.29),
  ])
  polygon(pen, blend(dark, bright, light.right), [
    (0.37, 0.17), (0.31, -0.18), (0.12, -0.39), (0.0, -0.2), (0.0, 0.28), (0.18, 0.3),
  ])
  polygon(pen, blend(dark, bright, light.front * 0.8), [
    (-0.17, 0.29), (-0.12, -0.2), (0.1, -0.2), (0.18, 0.3),
  ])
  polygon(pen, "#fffaf0", [
    (-0.29, -0.19), (-0.18, -0.38), (0.13, -0.41), (0.28, -0.22), (0.12, -0.13), (0.0, -0.18),
    (-0.13, -0.11),
  ])
}

fn draw_crate(pen: Pen, light: Light) {
  frame = blend(0x7a3f22, 0xa85c28, light.front)
  block(pen, blend(0xb8702f, 0xf0a84a, light.front), -0.29, -0.42, 0.58, 0.72)
  block(pen, "#ffd488", -0.29, -0.68, 0.58, 0.26)
  for x in [-0.145, 0.0, 0.145] { line(pen, "#6b351c40", 0.014, [(x, -0.67), (x, 0.28)]) }

  line(pen, frame, 0.05, [(-0.26, -0.39), (0.26, 0.27)])
  line(pen, frame, 0.05, [(0.26, -0.39), (-0.26, 0.27)])
  line(pen, frame, 0.06, [(-0.27, -0.4), (0.27, -0.4), (0.27, 0.28), (-0.27, 0.28), (-0.27, -0.4)])
}

// Each tier of branches, as its base, its half width and its tip.
const tiers = [(0.13, 0.37, -0.48), (-0.2, 0.29, -0.76), (-0.52, 0.2, -1.04)]

fn draw_spruce(pen: Pen, light: Light) {
  block(pen, "#4b2f2c", -0.05, 0.0, 0.1, 0.27)
  for (base, width, tip) in tiers {
    // This backs the seam between the two halves.
    line(pen, "#296358", 0.02, [(0.0, tip + 0.05), (0.0, base + 0.04)])
    for (edge, sunshine) in [(-width, light.left), (width, light.right)] {
      snow_line = base + (tip - base) * 0.36
      polygon(pen, blend(0x143c48, 0x3f8a68, sunshine), [
        (0.0, tip),
        (edge, base),
        (0.0, base + 0.06),
      ])
      polygon(pen, snow_color(sunshine), [
        (0.0, tip),
        (edge * 0.5, (base + tip) / 2.0),
        (edge * 0.2, snow_line - 0.11),
        (0.0, snow_line - 0.04),
      ])
    }
  }
}

fn draw_hut(pen: Pen, light: Light, seconds: F64) {
  wall = blend(0x9c2b35, 0xdc4a3c, light.front)
  polygon(pen, wall, [(-0.35, 0.3), (-0.35, -0.08), (0.0, -0.36), (0.35, -0.08), (0.35, 0.3)])
  for (eave, sunshine) in [(-0.44, light.left), (0.44, light.right)] {
    polygon(pen, snow_color(sunshine), [(0.0, -0.36), (eave, -0.03), (eave, -0.3), (0.0, -0.63)])
  }

  line(pen, "#54202e", 0.045, [(-0.43, -0.03), (0.0, -0.35), (0.43, -0.03)])
  line(pen, "#54202e66", 0.015, [
    (-0.44, -0.03), (-0.44, -0.3), (0.0, -0.63), (0.44, -0.3), (0.44, -0.03),
  ])
  block(pen, "#fff3df", -0.24, -0.02, 0.22, 0.32)
  block(pen, "#54202e", -0.215, 0.005, 0.17, 0.295)
  block(pen, "#fff3df", 0.06, -0.02, 0.2, 0.19)
  block(pen, "#ffc53d", 0.085, 0.005, 0.15, 0.14)
  block(pen, "#4a4560", 0.17, -0.62, 0.11, 0.26)
  draw_smoke(pen, seconds)
}

fn draw_smoke(pen: Pen, seconds: F64) {
  for puff in 0..5 {
    age = (seconds * 0.2 + F64(puff) / 5.0).floor_mod(1.0)
    color = Color(0xffffff).css(opacity: 0.7 * (1.0 - age))
    disc(pen, color, 0.225 + 0.25 * age * age, -0.64 - 0.5 * age, 0.03 + 0.09 * age)
  }
}
