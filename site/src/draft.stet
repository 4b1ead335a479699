// The valley that's being made, and all that its maker can do to it.
import extra/undo
import ./compass { Sun }
import ./design { Design, cut_short }
import ./drawing { Drawing, Mark }
import ./grid { Square }

// The squares that a brush has crossed, in order. Some may be off the grid.
pub data Stroke { mark: Mark, squares: List<Square> }

// The sled or the hut goes only where the stroke ends, so dragging it harms nothing on the way.
pub fn Stroke.applied_to(self, take drawing: Drawing) -> Drawing {
  crossed = @squares.filter(square => square.is_on_grid())
  if not @mark.is_single() {
    for square in crossed { drawing.paint(square, @mark) }
  } else if crossed.last() is some(end) {
    drawing.paint(end, @mark)
  }

  drawing
}

// What a step replaced. Only a fresh start replaces the name.
data Step { drawing: Drawing, name: Text? = none }

pub type Draft { pub readonly design: Design, history: undo.History<Step> }
  claim @history.max_steps > 0

pub fn Draft.new(take design: Design) -> Draft {
  Draft { design, history: undo.History<Step>.new() }
}

pub fn Draft.can_undo(self) -> Bool { @history.can_undo() }

pub fn Draft.paint(edit self, stroke: Stroke) {
  claim @design == Design { ..old @design, drawing: stroke.applied_to(old @design.drawing) }

  @redraw(stroke.applied_to(@design.drawing))
}

pub fn Draft.set_sun(edit self, sun: Sun) {
  claim @design == Design { ..old @design, drawing: Drawing { ..old @design.drawing, sun } }

  @redraw(Drawing { ..@design.drawing, sun })
}

pub fn Draft.start_from(edit self, design: Design) {
  claim @design == design

  if design == @design { return }
  @history.record(Step { drawing: @design.drawing, name: @design.name })
  @design = design
}

// The field has an undo of its own, so this isn't a step.
pub fn Draft.rename(edit self, name: Str) {
  claim @design.drawing == old @design.drawing and identical(@history, old @history)

  @design.name = cut_short(name)
}

pub fn Draft.undo(edit self) {
  var step = Step { drawing: @design.drawing }
  @history.undo(edit step)
  @design = Design { drawing: step.drawing, name: step.name else @design.name }
}

fn Draft.redraw(edit self, drawing: Drawing) {
  if drawing == @design.drawing { return }
  @history.record(Step { drawing: @design.drawing })
  @design.drawing = drawing
}

fn painted_and_undone(draft: Draft, stroke: Stroke) -> Design? {
  var after = draft
  after.paint(stroke)
  after.undo()
  after.design
}

fn sun_set_and_undone(draft: Draft, sun: Sun) -> Design? {
  var after = draft
  after.set_sun(sun)
  after.undo()
  after.design
}

fn started_and_undone(draft: Draft, design: Design) -> Design? {
  var after = draft
  after.start_from(design)
  after.undo()
  after.design
}

// Undo straight after a stroke, a change of sun or a fresh start gives the design from before it.
pub proof fn undo_takes_back_a_whole_step(draft: Draft, stroke: Stroke, sun: Sun, design: Design) {
  spec before = draft.design
  claim if painted_and_undone(draft, stroke) returns undone {
    stroke.applied_to(before.drawing) == before.drawing or undone == before
  }

  claim if sun != before.drawing.sun { sun_set_and_undone(draft, sun) == before }
  claim if design != before { started_and_undone(draft, design) == before }
}
