// Whether a drawing can be crossed, and in how few moves.
import ./compass { Direction }
import ./drawing { Drawing }
import ./solver { is_dead_end, is_shortest_way, search_limit }
import ./valley { Valley }

// A made valley that can be played. Only a search gives one, so its par can't come from a link or
// from storage.
pub type Made { pub readonly drawing: Drawing, pub readonly start: Valley, pub readonly par: Int }
  claim @drawing.start() == @start
  claim any route: List<Direction> { is_shortest_way(@start, route) and route.size == @par }

pub type Verdict = playable(Made) | no_way | too_tangled | no_sled | no_hut | no_sled_or_hut

pub spec fn is_true_of(verdict: Verdict, drawing: Drawing) -> Bool {
  (has_sled, has_hut) = (drawing.marks.has(:sled), drawing.marks.has(:hut))
  match verdict {
    :playable(made) => made.drawing == drawing
    :no_way => has_hut and drawing.start() is some(start) and is_dead_end(start)
    :too_tangled => has_sled and has_hut
    :no_sled => not has_sled and has_hut
    :no_hut => has_sled and not has_hut
    :no_sled_or_hut => not has_sled and not has_hut
  }
}

// The verdict that needs no search, if there is one.
fn missing_from(drawing: Drawing) -> Verdict? {
  match (drawing.marks.has(:sled), drawing.marks.has(:hut)) {
    (true, true) => none
    (false, true) => :no_sled
    (true, false) => :no_hut
    (false, false) => :no_sled_or_hut
  }
}

// A verdict stays with its drawing, so one that arrives late can't be taken for another's.
pub type Judgment { drawing: Drawing, pub readonly verdict: Verdict }
  claim is_true_of(@verdict, @drawing)

// This may take seconds.
pub fn judge(drawn: Drawing) -> Judgment {
  claim result.drawing == drawn.trimmed()
  claim before solver.find_way(_, limit) { limit is some(most) and most >= 10_000 }

  drawing = drawn.trimmed()
  if missing_from(drawing) is some(verdict) { return Judgment { drawing, verdict } }
  start = drawing.start() else panic("it has a sled")
  verdict: Verdict = match solver.find_way(start, limit: search_limit) {
    :way(route) => :playable(Made { drawing, start, par: route.size })
    :no_way => :no_way
    :gave_up => :too_tangled
  }

  Judgment { drawing, verdict }
}

// The verdicts that have been reached so far.
pub type Verdicts { by_drawing: Map<Drawing, Verdict> = Map() }
  claim every drawing, verdict in @by_drawing { is_true_of(verdict, drawing) }

pub fn Verdicts.new() -> Verdicts { Verdicts {} }

pub fn Verdicts.add(edit self, judgment: Judgment) {
  claim @by_drawing.get(judgment.drawing) == judgment.verdict

  @by_drawing[judgment.drawing] = judgment.verdict
}

// Gives none if the drawing has yet to be judged.
pub fn Verdicts.of(self, drawn: Drawing) -> Verdict? {
  claim if result is some(verdict) { is_true_of(verdict, drawn.trimmed()) }

  drawing = drawn.trimmed()
  if missing_from(drawing) is some(verdict) { verdict } else { @by_drawing.get(drawing) }
}
