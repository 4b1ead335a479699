// The sled and its rider. The unit here is one square.
import browser
import math { tau }
import ../scene { Scene, welcome_seconds }
import ../vector { Vector, along }
import ./color { Color }
import ./shapes { Pen, at, block, disc, line, oval, scatter }

pub fn draw(pen: Pen, scene: Scene) {
  facing = along(scene.heading)
  at(pen, scene.sled, () => {
    if scene.seconds_home > 0.0 { draw_sparks(pen, scene.seconds_home) }

    // At the hut, the sled draws up by the door.
    parked = min(scene.seconds_home * 3.0, 1.0)
    pen.translate(-0.2 * parked, 0.3 * parked)
    pen.scale(1.0 - 0.5 * parked, 1.0 - 0.5 * parked)
    at(pen, Vector(0.0, 0.05), () => draw_runners(pen, scene.heading))
    at(pen, facing.times(-0.06), () => draw_rider(pen, facing))
  })
}

fn draw_runners(pen: Pen, heading: F64) {
  pen.scale(1, 0.85)
  pen.rotate(heading * tau / 8.0)
  oval(pen, "#1d225230", 0.0, 0.0, 0.3, 0.44)
  for x in [-0.2, 0.2] {
    line(pen, "#3a2438", 0.05, [(x, 0.37), (x, -0.27), (x * 0.7, -0.38), (0.0, -0.42)])
  }

  block(pen, "#8e1f30", -0.17, -0.26, 0.34, 0.56)
  for slat in 0..5 {
    block(pen, "#ee4640", -0.235, -0.27 + 0.12 * F64(slat), 0.47, 0.095)
  }
}

// The rider stays upright, and turns only to look where the sled is going.
fn draw_rider(pen: Pen, facing: Vector) {
  oval(pen, "#1d2a5c", 0.0, -0.04, 0.17, 0.19)
  line(pen, "#ffc53d", 0.035, [(-0.14, 0.03), (0.0, 0.07), (0.14, 0.03)])
  disc(pen, "#2b3f86", 0.0, -0.27, 0.165)
  if facing.y < -0.5 { return }
  x = facing.x * 0.045
  disc(pen, "#fff8ec", x, -0.26, 0.13)
  disc(pen, "#d9976c", x * 1.3, -0.255, 0.085)
  for eye in [-0.033, 0.033] { disc(pen, "#2a1a2a", x * 1.6 + eye, -0.265, 0.014) }
}

fn draw_sparks(pen: Pen, seconds: F64) {
  spread = 1.0 - (-3.0 * seconds).exp()
  for spark in 0..48 {
    place = along(F64(spark) / 6.0).times(spread * (0.6 + 1.5 * scatter(spark, 1)))
    color = Color(if spark % 3 == 0 { 0xffffff } else { 0xffc53d })
      .css(opacity: welcome_seconds - seconds)
    disc(pen, color, place.x, place.y + 0.15 * seconds * seconds, 0.02 + 0.035 * scatter(spark, 2))
  }
}
