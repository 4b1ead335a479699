// Draws one whole frame.
import browser
import math { tau }
import ../camera { Camera }
import ../compass { Direction }
import ../grid { Square }
import ../scene { Scene }
import ./ground
import ./marks
import ./pieces
import ./shadows
import ./shapes { Pen, at }
import ./sky
import ./sled

// Where the sled has been, and what to show of where it can go.
pub data Guides { path: List<Square>, shows_choices: Bool, hinted: Direction? }

// The maker's picture has no guides.
pub fn draw(pen: Pen, camera: Camera, scene: Scene, guides: Guides?) {
  pen.line_cap = :round
  pen.line_join = :round
  at(pen, camera.center, () => {
    pen.scale(camera.radius, camera.radius)
    sky.draw(pen, camera.center.times(1.0 / camera.radius), scene.sun)
  })

  at(pen, camera.center, () => {
    pen.scale(camera.scale, camera.scale)
    pen.translate(-camera.focus.x, -camera.focus.y)
    ground.draw(pen, scene)
    within_horizon(pen, camera, () => shadows.draw(pen, scene))
    if guides is some(shown) { marks.draw_tracks(pen, scene, shown.path) }
    draw_standing(pen, scene)
    if guides is some(shown) {
      marks.draw_coming_shade(pen, scene)
      if shown.shows_choices { marks.draw_choices(pen, scene, shown.hinted) }
    }
  })
}

fn within_horizon(pen: Pen, camera: Camera, paint: fn()) {
  pen.save()
  pen.begin_path()
  pen.arc(camera.focus.x, camera.focus.y, camera.radius / camera.scale, 0, tau)
  pen.clip()
  paint()
  pen.restore()
}

// Nearer things cover farther ones, except that nothing may hide the sled.
fn draw_standing(pen: Pen, scene: Scene) {
  for piece in scene.pieces.sorted_by(piece => piece.place.y) { pieces.draw(pen, piece, scene) }

  if scene.valley is not none { sled.draw(pen, scene) }
}
