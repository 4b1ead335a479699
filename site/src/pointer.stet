// The mouse and the finger. A tap steers toward itself, and a swipe steers along itself. Holding
// the sky pulls the sun there, to look ahead.
import browser
import ./camera { Camera }
import ./compass { Direction, Sun }
import ./game
import ./vector { Vector, middle_of }

const swipe_pixels = 24.0

// A press that began at `start`, and hasn't been let go.
data Gesture { pointer: Int, start: Vector, is_on_sky: Bool }

var gesture: Gesture? = none

// The way that a tap points, until its click comes.
var tap: Direction? = none

pub fn press(event: PointerEvent) {
  claim game.current.trip == (old game.current).trip

  if event.button != 0 or is_extra_finger(event) { return }
  cancel()
  (camera, start) = (camera_for(event), Vector(event.x, event.y))
  is_on_sky = start.minus(camera.center).length() > camera.radius
  @gesture = Gesture { pointer: event.id, start, is_on_sky }
  drag(event)
}

// A second finger cancels the gesture, even if it misses the picture.
pub fn press_anywhere(event: PointerEvent) {
  if is_extra_finger(event) { cancel() }
}

pub fn drag(event: PointerEvent) {
  claim game.current.trip == (old game.current).trip

  held = gesture_of(event) else return
  if not held.is_on_sky { return }
  bearing = Vector(event.x, event.y).minus(camera_for(event).center).bearing()
  point = Sun.north.after(bearing.round().to_int_clamped(0, 8))
  game.look_ahead(game.valley.sun.moves_until(point))
}

pub fn release(event: PointerEvent) {
  held = gesture_of(event) else return
  cancel()
  if held.is_on_sky { return }
  swipe = Vector(event.x, event.y).minus(held.start)
  from_sled = camera_for(event).place_at(held.start).minus(middle_of(game.valley.sled))
  if swipe.length() >= swipe_pixels {
    game.steer(nearest_direction(swipe))
  } else if max(from_sled.x.abs(), from_sled.y.abs()) > 0.5 {
    @tap = nearest_direction(from_sled)
  }
}

// A tap waits for its click, which would otherwise land on whatever the move puts under the finger.
// The page also drops a click that's the second half of a double press on some other control.
pub fn click() {
  if @tap.take() is some(direction) { game.steer(direction) }
}

pub fn cancel() {
  claim game.current.trip == (old game.current).trip

  if @gesture?.is_on_sky == true { game.look_ahead(0) }
  @gesture = none
  @tap = none
}

// The browser calls a finger primary only if it lands while no other is down.
fn is_extra_finger(event: PointerEvent) -> Bool {
  browser.event_of(event.handle)?.as<browser.PointerEvent>()?.is_primary == false
}

fn gesture_of(event: PointerEvent) -> Gesture? {
  if @gesture?.pointer == event.id { @gesture } else { none }
}

fn camera_for(event: PointerEvent) -> Camera {
  Camera(game.valley.terrain, event.width, event.height)
}

fn nearest_direction(offset: Vector) -> Direction {
  Direction.all[(offset.bearing() / 2.0).round().to_int_clamped(0, 4) % 4]
}
