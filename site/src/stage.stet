// The canvas, and the loop that keeps it drawn.
import browser
import ./camera { Camera }
import ./draw/picture
import ./game
import ./pointer
import ./scene { Scene }

live guides = picture.Guides {
  path: game.trip.path(),
  shows_choices: game.moves_ahead == 0,
  hinted: if game.hint is some(:go(direction, _)) { direction } else { none },
}

pub view Stage() {
  <canvas
    role="img"
    aria-label="The valley"
    on.mount={await animate(element)}
    on.pointerdown={pointer.press(event)}
    on.pointermove={pointer.drag(event)}
    on.pointerup={pointer.release(event)}
    on.pointercancel={pointer.cancel()}
  ></canvas>
  if game.moves_ahead > 0 {
    <p class="forecast" role="status">
      <strong>"In {game.moves_ahead.with_noun("move", "moves")}"</strong>
      " if no crate is pushed"
    </p>
  }
}

fn animate(canvas: HTMLCanvasElement) {
  var scene = Scene(game.valley), level_number = game.level_number
  var last_frame = await Window.next_frame()
  loop {
    paint(canvas, scene)
    now = await Window.next_frame()
    if Window.matches_media("(prefers-reduced-motion: reduce)")
        or level_number != game.level_number {
      scene = Scene.still(game.shown_valley, game.facing)
    } else {
      if game.take_bump() is some(direction) { scene.bump(direction) }
      scene.follow(game.shown_valley, game.facing, (now - last_frame) / 1000.0)
    }

    level_number = game.level_number
    last_frame = now
  }
}

fn paint(canvas: HTMLCanvasElement, scene: Scene) {
  pen = canvas.get_context("2d") else return

  // Past two pixels to a point, the picture costs more to draw and looks no better.
  density = min(window.device_pixel_ratio, 2.0)
  width = (F64(canvas.client_width) * density).to_int_clamped(1, 8192)
  height = (F64(canvas.client_height) * density).to_int_clamped(1, 8192)
  if canvas.width != width { canvas.width = width }
  if canvas.height != height { canvas.height = height }
  picture.draw(pen, Camera(scene.valley.terrain, F64(width), F64(height)), scene, @guides)
}
