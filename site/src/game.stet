// The page's one session, and the sounds and saves that go with each change to it.
import browser
import router
import worker
import widgets/toasts
import ./checks
import ./compass { Direction }
import ./course { Course }
import ./design { Design, is_link }
import ./drawing { Drawing }
import ./progress
import ./session { Session, advise }
import ./sound
import ./trip { Trip }
import ./vault
import ./verdict { Made }
import ./words

pub var current = Session(:level(1), [])

// Whether the valley that's about to open is waiting for its par.
pub var is_opening = false

var bump: Direction? = none

pub live course = @current.course
pub live trip = @current.trip
pub live valley = @trip.valley
pub live moves_ahead = @current.moves_ahead
pub live shown_valley = @current.shown_valley()
pub live moves = @trip.route.size
pub live facing = @trip.route.last() else Direction.east
pub live can_undo = @current.can_undo()
pub live hint = @current.hint
pub live awaits_advice = @current.awaits_advice
pub live is_dead_end = @hint is some(:go_back(_))
pub live is_in_trouble = @current.refusal is not none or @is_dead_end or @valley.is_stranded()

pub live status = if @awaits_advice {
  "Looking for a way…"
} else {
  words.for_status(@valley, @current.refusal, @hint)
}

task resume {
  @is_opening = true
  query = window.location.search.strip_prefix("?") else ""
  if not is_link(query) {
    if await follow_bookmark() { progress.save(@current) }
  } else {
    if await follow_link(query) is some(reason) {
      toasts.show("That link can't be opened. {reason}.", kind: :error, duration: 0s)
      _ = await follow_bookmark()
    }

    // Otherwise a reload would open the link again.
    router.replace(Href.on_this_site(window.location.pathname) else "/")
  }

  @is_opening = false
}

// Opens the first valley, and gives false, if the bookmark leads nowhere.
fn follow_bookmark() -> Bool {
  // Another tab may move the bookmark during the wait.
  while progress.bookmarked_drawing() is some(drawing) and checks.verdict_on(drawing) is none {
    _ = await checks.check(drawing)
  }

  found = progress.bookmarked_drawing().map(drawing => checks.verdict_on(drawing))
  made: Made? = if found is some(some(:playable(it))) { it } else { none }
  if progress.bookmark.resume(made) is some(resumed) {
    @current = resumed
    return true
  }

  take_up(:level(1))
  false
}

// Gives the reason, if the link can't be followed.
fn follow_link(query: Str) -> Text? {
  linked = Design.read(query) catch fault { return words.for_fault(fault) }
  verdict = await checks.check(linked.drawing)
  :playable(made) = verdict else return words.for_verdict(verdict)
  vault.catch_up()
  keep_and_open(made, progress.shelf.name_of(made.drawing) else linked.name)
  none
}

pub fn keep_and_open(made: Made, name: Str) {
  progress.keep(made, name)
  open_course(:made(made))
}

pub fn replace_and_open(former: Drawing, made: Made, name: Str) {
  proved require former != made.drawing

  progress.replace_valley(former, made, name)
  open_course(:made(made))
}

pub fn delete_and_leave(drawing: Drawing) {
  vault.delete_at_once(drawing)
  if @course is :made(open) and open.drawing == drawing { open_course(:level(1)) }
}

// Another tab may delete the valley. This saves nothing, since that tab's bookmark is the later.
task leave_deleted_valley {
  run while progress.is_deleted(@course)

  take_up(:level(1))
}

task search_for_hint {
  run while @awaits_advice
  restart on @trip

  asked = @trip

  // If the worker can't be loaded, a pause is better than no hint.
  advice = await worker.run(() => advise(asked)) else advise(asked)
  @current.take_advice(advice)
}

pub fn open_course(chosen: Course) {
  take_up(chosen)
  progress.save(@current)
}

// Opens a course on the trip that any tab last saved there, and saves nothing.
fn take_up(chosen: Course) {
  vault.catch_up()
  @current.open_course(chosen, progress.saved_route(chosen.id()))
}

pub fn steer(direction: Direction) {
  claim never uses Session.open_course

  if @valley.is_home() { return }
  if @current.steer(direction) {
    progress.save(@current)
    if @valley.is_home() { sound.play_arrival() } else { sound.play_move(@valley.sun) }
  } else {
    @bump = direction
    sound.play_bump()
  }
}

// The direction of a refused move that the picture has yet to show.
pub fn take_bump() -> Direction? { @bump.take() }

pub fn undo_move() {
  claim never uses Session.open_course

  before = @current.trip
  @current.undo()
  save_if_changed(before)
}

pub fn restart() {
  claim never uses Session.open_course

  before = @current.trip
  @current.restart()
  save_if_changed(before)
}

pub fn ask_for_hint() {
  claim never uses Session.open_course

  before = @current.trip
  @current.ask_for_hint()
  save_if_changed(before)
}

pub fn look_ahead(count: Int) {
  claim @current.trip == (old @current).trip
  claim @current.moves_ahead == count.clamp(0, session.farthest_look)

  @current.look_ahead(count)
}

// Another tab may have saved a later trip, which an action that does nothing here mustn't replace.
fn save_if_changed(before: Trip) {
  if @current.trip != before { progress.save(@current) }
}
