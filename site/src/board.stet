// The maker's picture, and the squares that lie over it to be painted.
import browser
import widgets/list_keys
import ./camera { Camera }
import ./grid { Square, side }
import ./pointer
import ./scene { Scene }
import ./stage { Frame, frame_for, paint }
import ./vector { Vector }
import ./words
import ./workshop

live scene = Scene.of(workshop.shown)

pub view Board() {
  var cursor = Square { x: side / 2, y: side / 2 }

  // The pointer that's painting, and where it last was, in squares from the northwest corner.
  var held: (Int, Vector)? = none

  fn press(event: PointerEvent) {
    if event.button != 0 or not pointer.is_deliberate { return }
    @held = (event.id, place_of(event))
    workshop.begin_stroke(square_at(place_of(event)))
  }

  // A quick drag is reported only every few squares, so this fills in the rest.
  fn drag(event: PointerEvent) {
    (id, from) = @held else return
    if id != event.id { return }
    leap = place_of(event).minus(from)
    steps = (leap.length() * 4.0).ceil().to_int_clamped(1, 1000)
    for step in 1..=steps {
      workshop.extend_stroke(square_at(from.plus(leap.times(F64(step) / F64(steps)))))
    }

    @held = (id, place_of(event))
  }

  fn release(event: PointerEvent) {
    if @held?.0 != event.id { return }
    drag(event)
    @held = none
    workshop.end_stroke()
  }

  fn press_key(key: KeyEvent) {
    if key.ctrl or key.alt or key.meta { return }
    if key.key is "Enter" | " " {
      workshop.begin_stroke(@cursor)
      workshop.end_stroke()
    } else if list_keys.move_for(key.key, :row) is some(move) {
      Window.focus(id_of(Square { ..@cursor, x: after(move, @cursor.x) }))
    } else if list_keys.move_for(key.key, :column) is some(move) {
      Window.focus(id_of(Square { ..@cursor, y: after(move, @cursor.y) }))
    } else {
      return
    }

    key.prevent_default()
  }

  <canvas
    role="img"
    aria-label={words.for_drawing(workshop.shown)}
    on.mount={await keep_painted(element)}
  ></canvas>
  <div
    id="board"
    class="board"
    role="grid"
    aria-label="Squares to paint"
    aria-describedby="how-to-paint"
    on.pointerdown={press(event)}
    on.pointermove={drag(event)}
    on.pointerup={release(event)}
    on.pointercancel={workshop.cancel_stroke()}
    on.keydown={press_key(event)}
  >
    for y in 0..side {
      <div role="row">
        for x in 0..side {
          square = Square { x, y }
          <div
            id={id_of(square)}
            role="gridcell"
            aria-label="Row {y + 1}, column {x + 1}: {workshop.shown.at(square).label}"
            class.bare={workshop.shown.at(square) == :bare}
            tabindex={if square == @cursor { 0 } else { -1 }}
            on.focus={@cursor = square}
          ></div>
        }
      </div>
    }
  </div>
}

fn id_of(square: Square) -> HtmlName { "square-{square.x}-{square.y}" }

fn after(move: list_keys.Move, at: Int) -> Int {
  list_keys.item_after(move, at, side, :stop, _ => true) else at
}

fn place_of(event: PointerEvent) -> Vector {
  Vector(event.x, event.y).times(F64(side) / event.width)
}

// A place beyond an edge gives a square just off the grid.
fn square_at(place: Vector) -> Square {
  Square {
    x: place.x.floor().to_int_clamped(-1, side),
    y: place.y.floor().to_int_clamped(-1, side),
  }
}

// The style sheet sizes the squares, and the picture is fitted to them.
fn keep_painted(canvas: HTMLCanvasElement) {
  var painted: Frame? = none
  loop {
    board = document.element("div#board")
    frame = frame_for(canvas, @scene, none)
    if painted != frame {
      share = board.get_bounding_client_rect().width / canvas.get_bounding_client_rect().width
      (width, height) = (F64(frame.width), F64(frame.height))
      paint(canvas, frame, Camera.for_grid(width, height, width * share))
    }

    painted = frame
    _ = await Window.next_frame()
  }
}
