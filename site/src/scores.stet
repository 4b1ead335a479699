// The fewest moves in which each valley has been crossed.
import json { Json }

pub data Scores { bests: Map<Text, Int> = Map() }
Scores is Json

pub fn Scores.record(edit self, level: Str, moves: Int) {
  claim @bests.get(level) == min(moves, (old @bests).get(level) else moves)

  // No best is ever lost or made worse.
  claim every name, best in old @bests { @bests.get(name) is some(now) and now <= best }

  // No other valley gains a score, or has its own changed.
  claim every other: Text {
    other == level or @bests.get(other) == (old @bests).get(other)
  }

  @bests[level] = min(moves, @bests.get(level) else moves)
}
