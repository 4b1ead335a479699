// The state of the game, and the things that a player can do to it.
import extra/undo
import ./compass { Direction }
import ./levels { levels }
import ./progress
import ./solver { Hint }
import ./sound
import ./trip { Trip }
import ./valley { Refusal }
import ./words

pub const farthest_look = 7

pub var level_number = 1
pub var trip = Trip(levels[0].start())
pub var moves_ahead = 0
pub var hint: Hint? = none
var history = undo.History<Trip>.new()
var refusal: Refusal? = none
var bump: Direction? = none

pub live level = levels[@level_number - 1]
pub live valley = @trip.valley
pub live shown_valley = @valley.forecast(@moves_ahead)
pub live moves = @trip.route.size
pub live facing = @trip.route.last() else Direction.east
pub live can_undo = @history.can_undo()
pub live is_dead_end = @hint is some(:go_back(_))
pub live is_in_trouble = @refusal is not none or @is_dead_end or @valley.is_stranded()
pub live status = words.for_status(@valley, @refusal, @hint)

task resume {
  bookmark = progress.bookmark
  index = levels.find_where(other => other.name == bookmark.level) else return
  begin(index + 1, bookmark.route)
}

// Choosing the valley that's being played doesn't throw its moves away.
pub fn open_level(number: Int) {
  if number != @level_number or @valley.is_home() { begin(number, []) }
}

fn begin(number: Int, route: [Direction]) {
  @level_number = number
  @trip = Trip(@level.start())
  @history.clear()
  for direction in route {
    if not @valley.can_move(direction) { break }
    make_move(direction)
  }

  settle()
}

pub fn steer(direction: Direction) {
  if @valley.is_home() { return }
  @refusal = @valley.refusal(direction)
  if @refusal is none {
    make_move(direction)
    settle()
    if @valley.is_home() { sound.play_arrival() } else { sound.play_move(@valley.sun) }
  } else {
    @bump = direction
    @hint = none
    @moves_ahead = 0
    sound.play_bump()
  }
}

fn make_move(direction: Direction) {
  @history.change(edit @trip, it => { _ = it.move(direction) })
  if @valley.is_home() { progress.record_score(@level, @moves) }
}

// The direction of a refused move that the picture has yet to show.
pub fn take_bump() -> Direction? { @bump.take() }

pub fn undo_move() {
  @history.undo(edit @trip)
  settle()
}

// This is a step in the history, so a slip of the finger can be undone.
pub fn restart() {
  @history.change(edit @trip, it => { it = Trip(it.start) })
  settle()
}

// At a dead end, asking a second time takes the advice and goes back.
pub fn ask_for_hint() {
  if @hint is some(:go_back(count)) {
    for _ in 0..count { undo_move() }
  } else {
    settle()
    @hint = solver.hint(@trip.positions())
  }
}

pub fn look_ahead(count: Int) { @moves_ahead = count.clamp(0, farthest_look) }

// This follows every change to the trip, and drops what was only true of the position before.
fn settle() {
  @refusal = none
  @hint = none
  @moves_ahead = 0
  progress.set_bookmark(@level, @trip.route)
}
