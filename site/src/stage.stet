// The canvas, and the loop that keeps it drawn.
import browser
import ./camera { Camera }
import ./draw/picture
import ./game
import ./pointer
import ./scene { Scene }
import ./words

// While the player thinks, only the smoke and the glints move, and they needn't drain a battery.
const idle_frame_rate = 15.0

// All that decides what's on the canvas. It's painted again only when this changes.
pub data Frame { scene: Scene, guides: picture.Guides?, width: Int, height: Int }

live guides = picture.Guides {
  path: game.trip.path(),
  shows_choices: game.moves_ahead == 0,
  hinted: if game.hint is some(:go(direction, _)) { direction } else { none },
}

pub view Stage() {
  // The picture isn't a control for the keyboard, which steers from anywhere on the page.
  // A finger's click is prevented, or it would land on whatever its move had put under it.
  <canvas
    role="img"
    aria-label={words.for_picture(game.shown_valley)}
    on.mount={await animate(element)}
    on.pointerdown={pointer.press(event)}
    on.pointermove={pointer.drag(event)}
    on.pointerup={pointer.release(event)}
    on.pointercancel={pointer.cancel()}
    on.touchend={event.prevent_default()}
  ></canvas>
  if game.moves_ahead > 0 {
    <p class="forecast" role="status">
      <strong>"In {game.moves_ahead.with_noun("move", "moves")}"</strong>
      " if no crate is pushed"
    </p>
  }
}

fn animate(canvas: HTMLCanvasElement) {
  var scene = Scene.still(game.shown_valley, game.facing), course = game.course
  var painted: Frame? = none
  var last_time = await Window.next_frame()
  loop {
    frame = frame_for(canvas, scene, @guides)
    if painted != frame {
      paint(canvas, frame, Camera(scene.terrain, F64(frame.width), F64(frame.height)))
    }

    painted = frame

    now = await Window.next_frame()
    is_still = Window.matches_media("(prefers-reduced-motion: reduce)")
    if game.take_bump() is some(direction) { scene.bump(direction) }
    if is_still or course != game.course {
      scene = Scene.still(game.shown_valley, game.facing)
    } else {
      scene.follow(game.shown_valley, game.facing, (now - last_time) / 1000.0)
    }

    course = game.course
    last_time = now
  }
}

pub fn frame_for(canvas: HTMLCanvasElement, scene: Scene, take shown: picture.Guides?) -> Frame {
  // Past two pixels to a point, the picture costs more to draw and looks no better.
  density = min(window.device_pixel_ratio, 2.0)
  Frame {
    scene: Scene { ..scene, seconds: (scene.seconds * idle_frame_rate).floor() / idle_frame_rate },
    guides: shown,
    width: (F64(canvas.client_width) * density).to_int_clamped(1, 8192),
    height: (F64(canvas.client_height) * density).to_int_clamped(1, 8192),
  }
}

pub fn paint(canvas: HTMLCanvasElement, frame: Frame, camera: Camera) {
  pen = canvas.get_context("2d") else return
  if canvas.width != frame.width { canvas.width = frame.width }
  if canvas.height != frame.height { canvas.height = frame.height }
  picture.draw(pen, camera, frame.scene, frame.guides)
}
