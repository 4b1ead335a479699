import ./drawing { Mark }
import ./drawing_helpers { Sketch }
import ./levels { levels }

test "the sun passes north by the short way" {
  expect turned(7.0, 0.0, 0.5) == 7.5
  expect turned(0.0, 7.0, 0.5) == 7.5
}

test "however hurried the moves, the picture comes to rest on the game" (
  steps: List<(Direction, u8)>,
) {
  var valley = levels[11].start()
  var scene = Scene(valley)
  for (direction, milliseconds) in steps {
    if not valley.move(direction) { scene.bump(direction) }
    if valley.is_stranded() { valley = levels[11].start() }

    // Some moves come with no frame between them.
    if milliseconds % 3 != 0 { scene.follow(valley, direction, F64(milliseconds) / 1000.0) }
  }

  scene.follow(valley, :east, 2.0)
  exact = Scene(valley)
  expect (scene.sun, scene.sled, scene.firmness) == (exact.sun, exact.sled, exact.firmness)
  expect scene.pieces.sorted_by(piece => piece.square.index()) == exact.pieces
}

test "a drawing has the snow and the pieces that play would start with, even without its sled" (
  sketch: Sketch,
) {
  drawn = sketch.drawing()
  played = Scene(drawn.start() else panic("it has a sled"))
  marks = drawn.marks.map(mark => if mark == :sled { Mark.snow } else { mark })
  expect Scene.of(drawn) == played
  expect Scene { ..Scene.of(Drawing { ..drawn, marks }), valley: played.valley, sled: played.sled }
    == played
}
