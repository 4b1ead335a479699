// The mouse and the finger. A tap steers toward itself, and a swipe steers along itself. Holding
// the sky pulls the sun there, to look ahead.
import browser
import ./camera { Camera }
import ./compass { Direction, Sun }
import ./game
import ./vector { Vector, middle_of }
import ./workshop

// A finger's swipe begins where Chromium stops calling its stroke a tap.
const finger_swipe_pixels = 16.0
const mouse_swipe_pixels = 24.0

// The two halves of a double press begin within these of each other.
const double_press_time = 500ms
const double_press_pixels = 40.0

// A press that began at `start`, and hasn't been let go.
data Gesture { pointer: Int, start: Vector, is_on_sky: Bool }

// A press anywhere on the page. `place` is a point of the window.
data Press { place: Vector, time: MonotonicTime, is_on_picture: Bool }

var gesture: Gesture? = none
var last_press: Press? = none

// Whether this press is the second half of a double press, whose first half put the picture in a
// control's place, or a control in the picture's.
var is_stray = false

// Whether this press is of a finger that landed while another was down.
var is_extra_finger = false

pub live is_deliberate = not @is_stray and not @is_extra_finger

// This listens on the document, since a press in a dialog reaches none of the handlers round it.
// It captures, so that it hears each press before the canvas does.
task watch_presses {
  document.on_pointerdown(event => press_anywhere(event), capture: true)
  document.on_touchend(event => if @is_stray { event.prevent_default() })
}

fn press_anywhere(event: browser.PointerEvent) {
  // A second finger cancels the gesture, even if it misses the picture.
  @is_extra_finger = not event.is_primary
  if @is_extra_finger {
    workshop.cancel_stroke()
    return cancel()
  }

  (place, time) = (Vector(event.client_x, event.client_y), Clock.monotonic())
  is_on_picture = event.target?.as<Element>()?.closest("canvas, #board") is not none
  @is_stray = @last_press is some(first)
    and first.is_on_picture != is_on_picture
    and time - first.time < double_press_time
    and place.minus(first.place).length() < double_press_pixels
  if not @is_stray { @last_press = Press { place, time, is_on_picture } }
}

pub fn press(event: PointerEvent) {
  claim game.current.trip == (old game.current).trip

  if event.button != 0 or @is_extra_finger { return }
  cancel()
  (camera, start) = (camera_for(event), Vector(event.x, event.y))
  is_on_sky = start.minus(camera.center).length() > camera.radius
  @gesture = Gesture { pointer: event.id, start, is_on_sky }
  drag(event)
}

pub fn drag(event: PointerEvent) {
  claim game.current.trip == (old game.current).trip

  held = gesture_of(event) else return
  if not held.is_on_sky { return }
  bearing = Vector(event.x, event.y).minus(camera_for(event).center).bearing()
  point = Sun.north.after(bearing.round().to_int_clamped(0, 8))
  game.look_ahead(game.valley.sun.moves_until(point))
}

// A tap steers here and not by its click, since a browser sends none for many a stroke.
pub fn release(event: PointerEvent) {
  held = gesture_of(event) else return
  cancel()
  if held.is_on_sky { return }
  swipe = Vector(event.x, event.y).minus(held.start)
  from_sled = camera_for(event).place_at(held.start).minus(middle_of(game.valley.sled))
  swipe_pixels = if event.touch { finger_swipe_pixels } else { mouse_swipe_pixels }
  if swipe.length() >= swipe_pixels {
    game.steer(nearest_direction(swipe))
  } else if not @is_stray and max(from_sled.x.abs(), from_sled.y.abs()) > 0.5 {
    game.steer(nearest_direction(from_sled))
  }
}

pub fn cancel() {
  claim game.current.trip == (old game.current).trip

  if @gesture?.is_on_sky == true { game.look_ahead(0) }
  @gesture = none
}

fn gesture_of(event: PointerEvent) -> Gesture? {
  if @gesture?.pointer == event.id { @gesture } else { none }
}

fn camera_for(event: PointerEvent) -> Camera {
  Camera(game.valley.terrain, event.width, event.height)
}

fn nearest_direction(offset: Vector) -> Direction {
  Direction.all[(offset.bearing() / 2.0).round().to_int_clamped(0, 4) % 4]
}
