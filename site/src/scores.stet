// The fewest moves in which each valley has been crossed.
import json { Json }
import ./course { Course, id_for }
import ./drawing { Drawing }
import ./entries { Entries }
import ./levels { levels }

// The bests as earlier versions saved them. Storage may hold a number that no trip could make, so
// other files have to go through `best`.
pub type Scores { bests: Map<Text, Int> = Map() }
pub Scores is Json { is_saved = true }

pub fn Scores.new() -> Scores {
  claim result.bests.is_empty()

  Scores {}
}

pub fn read_scores(text: Str) -> Scores? { json.try_decode<Scores>(text) else salvage(text) }

// Reads each best by itself, so that one which isn't a whole number costs no other valley its own.
fn salvage(text: Str) -> Scores? {
  lenient = json.Options { allow_duplicates: true, keep_deeper_raw: true }
  saved = json.parse_with(text, lenient) catch _ { return none }
  var scores = Scores()
  for member in try saved.at("bests").as_object() {
    number = member.value.as_float() else continue
    if number.to_int() is some(moves) and F64(moves) == number { scores.bests[member.name] = moves }
  }

  scores
}

pub fn Scores.best(self, course: Course) -> Int? {
  // No best that's shown, or that earns stars, is below par.
  claim if result is some(moves) { moves >= course.par() and @bests.get(course.id()) == moves }
  claim if @bests.get(course.id()) is some(moves) and moves >= course.par() { result == moves }

  moves = try @bests.get(course.id())
  if moves >= course.par() { moves } else { none }
}

pub fn Scores.forget(edit self, drawing: Drawing) {
  claim not @bests.has(id_for(drawing))

  // No other valley has its best changed, and so none of the twelve does.
  claim every other: Text {
    other == id_for(drawing) or @bests.get(other) == (old @bests).get(other)
  }

  claim every level in levels { @bests.get(level.name) == (old @bests).get(level.name) }

  _ = @bests.swap_remove(id_for(drawing))
}

// Each best that a valley has had keeps its own key, so saving one can't make another worse.
pub fn best_of(course: Course, saved: Entries, earlier: Scores) -> Int? {
  // No best that's shown, or that earns stars, is below par or is another valley's.
  claim if result is some(moves) {
    moves >= course.par()
      and (saved.has(:best(course.id(), moves)) or earlier.best(course) == moves)
  }

  // No better one has been saved.
  claim if earlier.best(course) is some(moves) { result is some(best) and best <= moves }
  claim every key, _ in saved {
    if key is :best(id, moves) and id == course.id() and moves >= course.par() {
      result is some(best) and best <= moves
    }
  }

  (wanted, par) = (course.id(), course.par())
  var best = earlier.best(course)
  for key, _ in saved {
    if key is :best(id, moves) and id == wanted and moves >= par {
      best = min(moves, best else moves)
    }
  }

  best
}
