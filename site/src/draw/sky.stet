// The sky, the sun and the ring of mountains. The unit here is the radius of the horizon.
import browser
import ../compass { Sun }
import ../vector { Vector, along }
import ./color { Color, blend }
import ./shapes { Pen, at, disc, label, oval, polygon, ring, scatter }

const orbit = 1.165
const sun_radius = 0.075

// This runs from 0 at midnight, when the sun is in the north, to 1 at noon.
pub fn daylight(bearing: F64) -> F64 { (1.0 + along(bearing).y) / 2.0 }

// `corner` is the canvas's bottom right corner.
pub fn draw(pen: Pen, corner: Vector, bearing: F64) {
  draw_air(pen, corner, bearing)
  draw_sun(pen, bearing)
  draw_range(pen, bearing, peaks: 24, height: 0.24, haze: 0.45)
  draw_range(pen, bearing, peaks: 40, height: 0.14, haze: 0.0)
  draw_bare_ground(pen, bearing)
  draw_compass(pen, bearing)
}

fn by_hour(bearing: F64, midnight: Int, evening: Int, noon: Int) -> Color {
  light = daylight(bearing) * 2.0
  Color(midnight).mixed(Color(evening), light).mixed(Color(noon), light - 1.0)
}

fn haze_color(bearing: F64) -> Color { by_hour(bearing, 0x8f4f8c, 0xa57fb4, 0x74aade) }

fn draw_air(pen: Pen, corner: Vector, bearing: F64) {
  sun = along(bearing).times(orbit)
  air = pen.create_radial_gradient(sun.x, sun.y, 0, sun.x, sun.y, 2.7)
  air.add_color_stop(0, by_hour(bearing, 0xffd27a, 0xffe9ad, 0xfff6d2).css())
  air.add_color_stop(0.16, by_hour(bearing, 0xf4805f, 0xfbb483, 0xcbe2ea).css())
  air.add_color_stop(0.48, haze_color(bearing).css())
  air.add_color_stop(1, by_hour(bearing, 0x1d2252, 0x2f4085, 0x2f62ad).css())
  pen.fill_style = air
  pen.fill_rect(-corner.x, -corner.y, corner.x * 2.0, corner.y * 2.0)
}

fn draw_sun(pen: Pen, bearing: F64) {
  sun = along(bearing).times(orbit)
  for halo in [2.3, 1.7, 1.3] { disc(pen, "#fff6d630", sun.x, sun.y, sun_radius * halo) }

  disc(pen, "#fffdf0", sun.x, sun.y, sun_radius)
}

// The range dips at each compass point, so that the sun always comes to rest in a pass.
fn draw_range(pen: Pen, sun_bearing: F64, peaks: Int = 0, height: F64 = 0.0, haze: F64 = 0.0) {
  spacing = 8.0 / F64(peaks)
  for turn in 0..peaks {
    // Going round in strides makes the peaks overlap irregularly.
    peak = turn * 7 % peaks
    bearing = (F64(peak) + 0.3 + 0.4 * scatter(peak, peaks)) * spacing
    from_pass = (bearing - bearing.round()).abs() * 2.0
    rise = height * (0.3 + 0.45 * from_pass + 0.3 * scatter(peak, 1))
    for side in [-1.0, 1.0] {
      draw_slope(pen, Slope { bearing, spread: side * spacing * 0.95, rise, haze }, sun_bearing)
    }
  }
}

// One face of a mountain. Its foot is `spread` from the summit's bearing.
data Slope { bearing: F64, spread: F64, rise: F64, haze: F64 }

fn draw_slope(pen: Pen, slope: Slope, sun_bearing: F64) {
  facing = along(slope.bearing + 4.0 - slope.spread.sign() * 1.1)
  light = (1.0 + facing.dot(along(sun_bearing))) / 2.0
  air = haze_color(sun_bearing)
  rock = Color(0x353a6e).mixed(Color(0xb98a8c), light).mixed(air, slope.haze)
  sunlit = by_hour(sun_bearing, 0xffc2ae, 0xffe2c8, 0xfffaf0)
  snow = Color(0x7f8cc8).mixed(sunlit, light).mixed(air, slope.haze)
  polygon(pen, rock.css(), slope.outline([(0.0, 1.0), (1.0, -0.15), (-0.02, -0.15)]))
  cap = [(0.0, 1.0), (0.56, 0.36), (0.33, 0.46), (0.24, 0.22), (0.1, 0.42), (-0.02, 0.28)]
  polygon(pen, snow.css(), slope.outline(cap))
}

// Bends a shape round the horizon. Each corner is a share of the slope's spread and of its rise.
fn Slope.outline(self, corners: [(F64, F64)]) -> List<(F64, F64)> {
  corners.map(((across, up)) => {
    corner = along(@bearing + across * @spread).times(1.0 + up * @rise)
    (corner.x, corner.y)
  })
}

const plant_colors: List<Text> = ["#a9a06b70", "#3f436055", "#c9788a70", "#77855f80"]

fn draw_bare_ground(pen: Pen, bearing: F64) {
  disc(pen, blend(0x35345f, 0x3b4a6c, daylight(bearing)), 0.0, 0.0, 1.005)
  disc(pen, blend(0x45416b, 0x4a6070, daylight(bearing)), 0.0, 0.0, 0.985)
  for plant in 0..200 {
    place = along(scatter(plant, 2) * 8.0).times(0.62 + 0.34 * scatter(plant, 3))
    size = 0.004 + 0.017 * scatter(plant, 4).powi(2)
    oval(pen, plant_colors[plant % plant_colors.size], place.x, place.y, size, size * 0.6)
  }
}

fn draw_compass(pen: Pen, bearing: F64) {
  for point in Sun.all {
    ahead = (F64(Int(point)) - bearing + 4.0).floor_mod(8.0) - 4.0
    at(pen, along(F64(Int(point))).times(orbit), () => {
      away = min(ahead.abs() * 4.0, 1.0)
      disc(pen, Color(0x1d2252).css(opacity: 0.45 * away), 0.0, 0.0, 0.054)
      label(pen, blend(0xa4501f, 0xffffff, away), 0.044, point.initials)

      // A dotted ring waits where the sun will stand next.
      pen.set_line_dash([0.004, 0.0195])
      ring(pen, Color(0xfffdf0).css(opacity: 1.0 - (ahead - 1.0).abs() * 2.0), 0.008, sun_radius)
    })
  }
}
