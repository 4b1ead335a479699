// The mouse and the finger. A tap steers toward itself, and a swipe steers along itself.
import ./camera { Camera }
import ./compass { Direction }
import ./game
import ./vector { Vector, middle_of }

const swipe_pixels = 24.0

// A press that began at `start`, and hasn't been let go.
data Gesture { pointer: Int, start: Vector }

var gesture: Gesture? = none

pub fn press(event: PointerEvent) {
  if event.button != 0 { return }
  @gesture = Gesture { pointer: event.id, start: Vector(event.x, event.y) }
}

pub fn release(event: PointerEvent) {
  held = gesture_of(event) else return
  cancel()
  swipe = Vector(event.x, event.y).minus(held.start)
  from_sled = camera_for(event).place_at(held.start).minus(middle_of(game.valley.sled))
  if swipe.length() >= swipe_pixels {
    game.steer(nearest_direction(swipe))
  } else if max(from_sled.x.abs(), from_sled.y.abs()) > 0.5 {
    game.steer(nearest_direction(from_sled))
  }
}

pub fn cancel() { @gesture = none }

fn gesture_of(event: PointerEvent) -> Gesture? {
  if @gesture?.pointer == event.id { @gesture } else { none }
}

fn camera_for(event: PointerEvent) -> Camera {
  Camera(game.valley.terrain, event.width, event.height)
}

fn nearest_direction(offset: Vector) -> Direction {
  Direction.all[(offset.bearing() / 2.0).round().to_int_clamped(0, 4) % 4]
}
