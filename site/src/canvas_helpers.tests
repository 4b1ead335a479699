// Reads the picture back from the canvas's pixels, without help from the code that draws it.
import test_tabs { BrowserTab, TestColor, css }

const sun_color = TestColor { r: 255, g: 253, b: 240, a: 255 }
const parka_color = TestColor { r: 29, g: 42, b: 92, a: 255 }
pub const snowflake_color = TestColor { r: 58, g: 85, b: 184, a: 255 }
pub const halo_color = TestColor { r: 255, g: 197, b: 61, a: 255 }
pub const arrow_color = TestColor { r: 226, g: 59, b: 56, a: 255 }

// The compass points at which the sun's disc is drawn.
pub fn suns_drawn(tab: BrowserTab) -> List<Text> {
  box = tab.bounding_box(css("canvas"))
  orbit = min(box.width, box.height) * 0.462
  points = [
    ("N", 0.0, -1.0), ("NE", 0.707, -0.707), ("E", 1.0, 0.0), ("SE", 0.707, 0.707), ("S", 0.0, 1.0),
    ("SW", -0.707, 0.707), ("W", -1.0, 0.0), ("NW", -0.707, -0.707),
  ]
  var found = List<Text>()
  for (name, x, y) in points {
    // This looks just above the letters.
    color = tab.color_at(
      css("canvas"),
      box.width / 2.0 + x * orbit,
      box.height / 2.0 + (y - 0.035) * orbit,
    )
    if color == sun_color { found.push(name) }
  }

  found
}

// `middle` is the row and column at the canvas's center, and `radius` is the horizon's, in squares.
pub data Framing { middle: F64, radius: F64 }

pub const five_wide = Framing { middle: 2.0, radius: 3.086 }
pub const seven_wide = Framing { middle: 3.0, radius: 4.012 }

pub fn Framing.pixel(self, tab: BrowserTab, x: F64, y: F64) -> (F64, F64) {
  box = tab.bounding_box(css("canvas"))
  scale = min(box.width, box.height) / 2.52 / @radius
  (box.width / 2.0 + (x - @middle) * scale, box.height / 2.0 + (y - @middle) * scale)
}

pub fn Framing.color(self, tab: BrowserTab, x: F64, y: F64) -> TestColor {
  (left, top) = @pixel(tab, x, y)
  tab.color_at(css("canvas"), left, top)
}

pub fn Framing.has_sled(self, tab: BrowserTab, x: Int, y: Int) -> Bool {
  @color(tab, F64(x), F64(y) - 0.027) == parka_color
}

// The squares that have this color in their middle, in reading order.
pub fn Framing.squares_with(self, tab: BrowserTab, color: TestColor) -> List<(Int, Int)> {
  last = (@middle * 2.0).to_int_clamped(0, 8)
  var found = List<(Int, Int)>()
  for y in 0..=last {
    for x in 0..=last {
      if @color(tab, F64(x), F64(y) - 0.02) == color { found.push((x, y)) }
    }
  }

  found
}

// The borders between squares that the trail crosses, in reading order. It has a dot on each, which
// is darker than the ground on both sides of it.
pub fn Framing.trail(self, tab: BrowserTab) -> List<(F64, F64)> {
  last = (@middle * 4.0).to_int_clamped(0, 16)
  var found = List<(F64, F64)>()
  for row in 0..=last {
    for column in 1 - row % 2..=last by 2 {
      (x, y) = (F64(column) / 2.0, F64(row) / 2.0)
      (dx, dy) = if row % 2 == 0 { (0.0, 0.06) } else { (0.06, 0.0) }
      beside = min(@color(tab, x - dx, y - dy).g, @color(tab, x + dx, y + dy).g)
      if Int(beside) - @color(tab, x, y).g > 25 { found.push((x, y)) }
    }
  }

  found
}

// In `rows`, F is frozen, t is thawing, a dot is slush and ~ is water. Other squares aren't read.
pub fn Framing.expect_ground(self, tab: BrowserTab, rows: [Str]) {
  for y, row in rows {
    var seen = ""
    for x, symbol in row.bytes {
      is_read = symbol is 'F' | 't' | '.' | '~'
      seen.push(
        if is_read { ground_symbol(@color(tab, F64(x) - 0.33, F64(y) - 0.04)) } else { symbol }
      )
    }

    expect seen == row
  }
}

fn ground_symbol(color: TestColor) -> u8 {
  if color.r < 60 and color.b < 150 { return '~' }
  if color.b > 195 and color.b - color.g > 28 { return 'F' }
  if color.r > 232 { 't' } else { '.' }
}
