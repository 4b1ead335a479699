// The fewest moves in which each valley has been crossed.
import json { Json }
import ./course { Course, key_for }
import ./drawing { Drawing }
import ./levels { levels }
import ./session { Session }
import ./solver { leads_home }

// Storage may hold a number that no trip could make, so other files have to go through `best`.
pub type Scores { bests: Map<Text, Int> = Map() }
pub Scores is Json

pub fn Scores.new() -> Scores {
  claim result.bests.is_empty()

  Scores {}
}

pub fn read_scores(text: Str) -> Scores? { json.try_decode<Scores>(text) else salvage(text) }

// Reads each best by itself, so that one which isn't a whole number costs no other valley its own.
fn salvage(text: Str) -> Scores? {
  lenient = json.Options { allow_duplicates: true, keep_deeper_raw: true }
  saved = json.parse_with(text, lenient) catch _ { return none }
  var scores = Scores()
  for member in try saved.at("bests").as_object() {
    number = member.value.as_float() else continue
    if number.to_int() is some(moves) and F64(moves) == number { scores.bests[member.name] = moves }
  }

  scores
}

pub fn Scores.best(self, course: Course) -> Int? {
  // No best that's shown, or that earns stars, is below par.
  claim if result is some(moves) { moves >= course.par() and @bests.get(course.key()) == moves }
  claim if @bests.get(course.key()) is some(moves) and moves >= course.par() { result == moves }

  moves = try @bests.get(course.key())
  if moves >= course.par() { moves } else { none }
}

// This is the only way to gain a score. It takes a whole session, so that no caller can name the
// wrong valley or miscount the moves.
pub fn Scores.record(edit self, session: Session) {
  spec open = session.course
  spec route = session.trip.route

  // A score is recorded only at the hut, under the open valley, with the true count of moves.
  proved require leads_home(open.start(), route)
  claim @bests.get(open.key()) == min(route.size, (old self).best(open) else route.size)

  // No best is ever lost or made worse, except that a true one replaces one that's below par.
  claim every name, best in old @bests {
    @bests.get(name) is some(now) and (now <= best or (name == open.key() and best < open.par()))
  }

  // No other valley gains a score, or has its own changed.
  claim every other: Text {
    other == open.key() or @bests.get(other) == (old @bests).get(other)
  }

  (course, moves) = (session.course, session.trip.route.size)
  @bests[course.key()] = min(moves, @best(course) else moves)
}

pub fn Scores.forget(edit self, drawing: Drawing) {
  claim not @bests.has(key_for(drawing))

  // No other valley has its best changed, and so none of the twelve does.
  claim every other: Text {
    other == key_for(drawing) or @bests.get(other) == (old @bests).get(other)
  }

  claim every level in levels { @bests.get(level.name) == (old @bests).get(level.name) }

  _ = @bests.swap_remove(key_for(drawing))
}
