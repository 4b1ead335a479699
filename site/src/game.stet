// The state of the game, and the things that a player can do to it.
import extra/undo
import ./compass { Direction }
import ./levels { levels }
import ./trip { Trip }
import ./valley { Refusal }
import ./words

pub var level_number = 1
pub var trip = Trip(levels[0].start())
var history = undo.History<Trip>.new()
var refusal: Refusal? = none
var bump: Direction? = none

pub live level = levels[@level_number - 1]
pub live valley = @trip.valley
pub live moves = @trip.route.size
pub live facing = @trip.route.last() else Direction.east
pub live can_undo = @history.can_undo()
pub live is_in_trouble = not @valley.is_home() and (@refusal is not none or @valley.is_stranded())

pub live status = if @refusal is some(refusal) and not @valley.is_stranded() {
  Text(words.for_refusal(refusal))
} else {
  words.for_position(@valley)
}

pub fn steer(direction: Direction) {
  @refusal = @valley.refusal(direction)
  if @refusal is not none and not @valley.is_home() { @bump = direction }
  @history.change(edit @trip, it => { _ = it.move(direction) })
}

// The direction of a refused move that the picture has yet to show.
pub fn take_bump() -> Direction? { @bump.take() }

pub fn undo_move() {
  @history.undo(edit @trip)
  @refusal = none
}

// This is a step in the history, so a slip of the finger can be undone.
pub fn restart() {
  @history.change(edit @trip, it => { it = Trip(it.start) })
  @refusal = none
}
