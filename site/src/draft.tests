import ./drawing_helpers { Sketch, small }

type Change = paint(Mark, List<(u8, u8)>) | sun(Sun) | start(Sketch) | undo

// A plain model of a stroke, on the drawing's letters. The sled and the hut move to where it ends.
fn plainly_painted(before: Drawing, mark: Mark, crossed: [(u8, u8)]) -> Drawing {
  var letters = before.marks.map(it => it.letter)
  var places = crossed.filter(((x, y)) => x < 9 and y < 9).map(((x, y)) => Int(y) * 9 + x)
  if mark.letter is 's' | 'h' and places.last() is some(end) {
    if letters.find(mark.letter) is some(was) { letters[was] = 'o' }
    places = [end]
  }

  for place in places { letters[place] = mark.letter }

  Drawing.read(letters.chunks(9).map(row => row.utf8_lossy()).join("-"), before.sun.point)
}

test "a draft agrees with a plain stack of drawings" (changes: [Change; 20]) {
  var draft = Draft(Design { drawing: Drawing.snowfield() })
  var stack: List<Drawing> = [Drawing.snowfield()]
  for change in changes {
    var next = copy stack[stack.size - 1]
    match change {
      :paint(mark, places) => {
        crossed = places.map(((x, y)) => (x % 10, y % 10))
        draft.paint(Stroke { mark, squares: crossed.map(((x, y)) => Square { x, y }) })
        next = plainly_painted(next, mark, crossed)
      }
      :sun(sun) => {
        draft.set_sun(sun)
        next.sun = sun
      }
      :start(sketch) => {
        next = sketch.drawing()
        draft.start_from(Design { drawing: next })
      }
      :undo => {
        draft.undo()
        if stack.size > 1 { stack.pop() }
        next = stack[stack.size - 1]
      }
    }

    if next != stack.last() { stack.push(next) }
    expect draft.design.drawing == next and draft.can_undo() == (stack.size > 1)
  }
}

test "Undo leaves the name that was typed, unless it takes back a fresh start" {
  var draft = Draft(Design { drawing: Drawing.read(small, "e"), name: "First" })
  draft.start_from(Design { drawing: Drawing.snowfield() })
  draft.set_sun(:north)
  draft.rename("b".repeat(31))
  draft.undo()
  expect draft.design == Design { drawing: Drawing.snowfield(), name: "b".repeat(30) }
  draft.undo()
  expect draft.design == Design { drawing: Drawing.read(small, "e"), name: "First" }
}
