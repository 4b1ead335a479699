// The snow, the slush and the water. The unit here is one square.
import browser
import ../grid { Square, squares }
import ../scene { Scene }
import ../vector { middle_of }
import ./color { Color, blend }
import ./shapes { Pen, at, disc, line, oval, scatter, slab }
import ./sky { daylight }

pub fn draw(pen: Pen, scene: Scene) {
  terrain = scene.terrain
  floor = squares.filter(square => terrain.at(square) != :bare)
  water = squares.filter(square => terrain.at(square) == :water)
  fill_region(pen, "#8b86ab", floor, 0.09)
  fill_region(pen, blend(0xd3b0bd, 0xd3c6c6, daylight(scene.sun)), floor, 0.04)
  fill_region(pen, "#5f9aa8", water, -0.02)
  fill_region(pen, "#1d566f", water, -0.08)
  for square in floor {
    at(pen, middle_of(square), () => {
      if terrain.at(square) == :water {
        draw_ripples(pen, square.index(), scene.seconds)
      } else {
        firmness = scene.firmness[square.index()]
        if firmness < 1.0 { draw_slush(pen, square.index(), scene.seconds) }
        if firmness > 0.0 { draw_firm_snow(pen, square.index(), firmness) }
      }
    })
  }
}

// Fills some squares as one shape with round corners, which reaches `margin` past their edges.
fn fill_region(pen: Pen, color: Str, region: [Square], margin: F64) {
  size = 1.0 + 2.0 * margin
  pen.fill_style = color
  for square in region {
    (left, top) = (F64(square.x) - size / 2.0, F64(square.y) - size / 2.0)

    // Each square is stretched over its neighbors, so that no seam shows.
    for (east, south) in [(0, 0), (1, 0), (0, 1), (1, 1)] {
      (x, y) = (square.x + east, square.y + south)
      covered = [Square { ..square, x }, Square { ..square, y }, Square { x, y }]
      if not covered.all(other => region.has(other)) { continue }
      pen.begin_path()
      pen.round_rect(left, top, size + F64(east), size + F64(south), 0.24 + margin)
      pen.fill()
    }
  }
}

fn draw_ripples(pen: Pen, seed: Int, seconds: F64) {
  for ripple in 0..2 {
    x = 0.12 * (seconds * 0.6 + scatter(seed, ripple) * 9.0).sin()
    y = F64(ripple) * 0.32 - 0.24 + 0.14 * scatter(seed, 5)
    line(pen, "#a8e0e866", 0.025, [(x - 0.13, y), (x + 0.13, y)])
  }
}

fn draw_slush(pen: Pen, seed: Int, seconds: F64) {
  slab(pen, "#4c528018", 0.0, 0.0, 0.93, 0.18)
  for puddle in 0..3 {
    x = 0.4 * (scatter(seed, puddle) - 0.5)
    y = 0.25 * F64(puddle - 1) + 0.1 * (scatter(seed, puddle + 3) - 0.5)
    width = 0.08 + 0.13 * scatter(seed, puddle + 6)
    oval(pen, "#ffffff2e", x, y + 0.012, width + 0.02, width * 0.42 + 0.016)
    oval(pen, "#5aa3b84d", x, y, width, width * 0.42)
    glint = 0.3 + 0.35 * (seconds * 1.3 + 20.0 * scatter(seed, puddle + 9)).sin()
    oval(pen, Color(0xfff3d9).css(opacity: glint), x + width * 0.2, y, width * 0.4, 0.011)
  }
}

// Firm snow stands proud of the slush. It's white while it thaws in the sun, and blue in the shade.
fn draw_firm_snow(pen: Pen, seed: Int, firmness: F64) {
  solid = min(firmness, 1.0)
  frost = firmness - solid
  size = 0.6 + 0.27 * solid + 0.08 * frost
  corner = 0.3 - 0.08 * solid - 0.1 * frost
  pen.global_alpha = solid
  slab(pen, blend(0xe2c9c4, 0x7793d6, frost), 0.0, 0.025, size, corner)
  slab(pen, blend(0xfff8ec, 0xc4dafc, frost), 0.0, -0.04 * solid, size, corner)
  for fleck in 0..4 {
    (x, y) = (scatter(seed, fleck) - 0.5, scatter(seed, fleck + 4) - 0.55)
    oval(
      pen,
      blend(0xecd8cc, 0xffffff, frost),
      x * 0.64,
      y * 0.64,
      0.055 - 0.039 * frost,
      0.022 - 0.006 * frost,
    )
  }
}
