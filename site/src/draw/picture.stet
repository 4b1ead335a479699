// Draws one whole frame.
import browser
import ../camera { Camera }
import ../valley { Valley }
import ./shapes { Pen, at }
import ./sky

pub fn draw(pen: Pen, camera: Camera, valley: Valley) {
  pen.line_cap = :round
  pen.line_join = :round
  at(pen, camera.center, () => {
    pen.scale(camera.radius, camera.radius)
    sky.draw(pen, camera.center.times(1.0 / camera.radius), F64(Int(valley.sun)))
  })
}
