// The maker's state: the draft, the brush, and the stroke that's under way.
import browser
import json
import widgets/dialog
import widgets/toasts
import ./checks
import ./compass { Sun }
import ./design { Design, cut_short }
import ./draft { Draft, Stroke }
import ./drawing { Drawing, Mark }
import ./game
import ./grid { Square }
import ./progress
import ./replacement { Listings, why_too_late }
import ./vault
import ./words

// A quick hand needn't start a search at every square.
const pause_before_search = 100ms

live saved_draft = json.try_decode<Text>(vault.saved.get(:named(:draft)) else "") else ""

var current = saved()

// This joins the draft only when it ends, so it's one step for Undo.
var stroke: Stroke? = none

pub var is_open = false
pub var brush = Mark.spruce

pub live name = @current.design.name
pub live can_undo = @current.can_undo()
pub live verdict = checks.verdict_on(@shown)

pub live shown = if @stroke is some(held) {
  held.applied_to(@current.design.drawing)
} else {
  @current.design.drawing
}

task check_shown {
  run while @is_open
  restart on @shown

  await sleep(pause_before_search)
  _ = await checks.check(@shown)
}

task follow_other_tabs {
  restart on @saved_draft

  if @saved_draft != @current.design.query() { @current = saved() }
}

fn saved() -> Draft {
  found = Design.read(@saved_draft) catch _ { Design { drawing: Drawing.snowfield() } }
  Draft(Design { ..found, name: cut_short(found.name) })
}

pub fn save() {
  vault.put(:named(:draft), json.encode(@current.design.query()))
}

pub fn open() { show(true) }

pub fn close() { show(false) }

fn show(is_maker: Bool) {
  @is_open = is_maker
  @stroke = none
  window.scroll_to(0, 0)
}

pub fn choose(mark: Mark) { @brush = mark }

pub fn begin_stroke(square: Square) { @stroke = Stroke { mark: @brush, squares: [square] } }

pub fn extend_stroke(square: Square) {
  if edit @stroke is some(held) and held.squares.last() != square { held.squares.push(square) }
}

pub fn end_stroke() {
  @current.paint(@stroke.take() else return)
  save()
}

pub fn cancel_stroke() { @stroke = none }

pub fn set_sun(sun: Sun) {
  @current.set_sun(sun)
  save()
}

pub fn rename(typed: Str) {
  @current.rename(typed)
  save()
}

pub fn start_from_snow() {
  @current.start_from(Design { drawing: Drawing.snowfield() })
  save()
}

// A made valley's name comes too, or saving it unchanged would take its name away.
pub fn start_from_open_valley() {
  var called = ""
  if game.course is :made(made) {
    vault.catch_up()
    called = progress.shelf.name_of(made.drawing) else ""
  }

  @current.start_from(Design { drawing: Drawing.of(game.trip.start).centered(), name: called })
  save()
}

// A stroke that's under way is the latest step.
pub fn undo_step() {
  if @stroke.take() is not none { return }
  @current.undo()
  save()
}

pub fn save_and_play() {
  some(:playable(made)) = @verdict else return
  game.keep_and_open(made, @name)
  close()
}

// A yes is for the draft that was asked about, even if another tab changes it meanwhile.
pub fn replace_open_valley() {
  some(:playable(made)) = @verdict else return
  :made(opened) = game.course else return
  (former, called) = (opened.drawing, @name)
  is_only_renamed = former == made.drawing
  asked = read_listings(former, made.drawing)
  if not is_only_renamed and asked.former.name is some(former_name) {
    if not await ask_to_replace(former_name, asked.twin.name) { return }
  }

  if why_too_late(asked, read_listings(former, made.drawing)) is some(reason) {
    return toasts.show(words.for_too_late(reason), kind: :error)
  }

  if is_only_renamed {
    game.keep_and_open(made, called)
  } else {
    game.replace_and_open(former, made, called)
  }

  close()
}

fn read_listings(former: Drawing, drafted: Drawing) -> Listings {
  vault.catch_up()
  Listings { former: progress.listing_of(former), twin: progress.listing_of(drafted) }
}

fn ask_to_replace(former_name: Str, twin_name: Text?) -> Bool {
  await dialog.confirm(
    "Replace “{former_name}”?",
    detail: words.for_replacing(twin_name),
    accept: "Replace",
    is_destructive: true,
  )
}
