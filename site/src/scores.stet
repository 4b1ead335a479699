// The fewest moves in which each valley has been crossed.
import ./course { Course }
import ./earlier { Scores }
import ./entries { Entries }

// Each best that a valley has had keeps its own key, so saving one can't make another worse.
pub fn best_of(course: Course, saved: Entries, earlier_scores: Scores) -> Int? {
  // No best that's shown, or that earns stars, is below par or is another valley's.
  claim if result is some(moves) {
    moves >= course.par()
      and (saved.has(:best(course.id(), moves)) or earlier_scores.best(course) == moves)
  }

  // No better one has been saved.
  claim if earlier_scores.best(course) is some(moves) { result is some(best) and best <= moves }
  claim every key, _ in saved {
    if key is :best(id, moves) and id == course.id() and moves >= course.par() {
      result is some(best) and best <= moves
    }
  }

  (wanted, par) = (course.id(), course.par())
  var best = earlier_scores.best(course)
  for key, _ in saved {
    if key is :best(id, moves) and id == wanted and moves >= par {
      best = min(moves, best else moves)
    }
  }

  best
}
