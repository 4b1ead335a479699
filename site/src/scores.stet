// The fewest moves in which each valley has been crossed.
import json { Json }
import ./levels { Level, levels }
import ./session { Session }
import ./solver { leads_home }

pub type Scores { pub readonly bests: Map<Text, Int> = Map() }
pub Scores is Json

pub fn Scores.new() -> Scores {
  claim result.bests.is_empty()

  Scores {}
}

pub fn read_scores(text: Str) -> Scores? { json.try_decode<Scores>(text) }

pub fn Scores.best(self, level: Level) -> Int? {
  // No best that's shown, or that earns stars, is below par.
  claim if result is some(moves) { moves >= level.par }

  @bests.get(level.name)
}

// This is the only way to gain a score. It takes a whole session, so that no caller can name the
// wrong valley or miscount the moves.
pub fn Scores.record(edit self, session: Session) {
  spec open = levels[session.level_number - 1]
  spec route = session.trip.route

  // A score is recorded only at the hut, under the open valley, with the true count of moves.
  proved require leads_home(open.start(), route)
  claim @bests.get(open.name) == min(route.size, (old @bests).get(open.name) else route.size)

  // No best is ever lost or made worse.
  claim every name, best in old @bests { @bests.get(name) is some(now) and now <= best }

  // No other valley gains a score, or has its own changed.
  claim every other: Text {
    other == open.name or @bests.get(other) == (old @bests).get(other)
  }

  (level, moves) = (session.level().name, session.trip.route.size)
  @bests[level] = min(moves, @bests.get(level) else moves)
}
