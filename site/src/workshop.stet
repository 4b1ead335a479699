// The maker's state: the draft, the brush, and the stroke that's under way.
import browser
import json
import widgets/dialog
import widgets/toasts
import ./checks
import ./compass { Sun }
import ./design { Design, cut_short }
import ./draft { Draft, Stroke }
import ./drawing { Drawing, Mark }
import ./game
import ./grid { Square }
import ./progress
import ./vault
import ./words

// A quick hand needn't start a search at every square.
const pause_before_search = 100ms

live saved_draft = json.try_decode<Text>(vault.saved.get(:named(:draft)) else "") else ""

var current = saved()

// This joins the draft only when it ends, so it's one step for Undo.
var stroke: Stroke? = none

pub var is_open = false
pub var brush = Mark.spruce

pub live name = @current.design.name
pub live can_undo = @current.can_undo()
pub live verdict = checks.verdict_on(@shown)

pub live shown = if @stroke is some(held) {
  held.applied_to(@current.design.drawing)
} else {
  @current.design.drawing
}

task check_shown {
  run while @is_open
  restart on @shown

  await sleep(pause_before_search)
  _ = await checks.check(@shown)
}

task follow_other_tabs {
  restart on @saved_draft

  if @saved_draft != @current.design.query() { @current = saved() }
}

fn saved() -> Draft {
  found = Design.read(@saved_draft) catch _ { Design { drawing: Drawing.snowfield() } }
  Draft(Design { ..found, name: cut_short(found.name) })
}

pub fn save() {
  vault.put(:named(:draft), json.encode(@current.design.query()))
}

pub fn open() { show(true) }

pub fn close() { show(false) }

fn show(is_maker: Bool) {
  @is_open = is_maker
  @stroke = none
  window.scroll_to(0, 0)
}

pub fn choose(mark: Mark) { @brush = mark }

pub fn begin_stroke(square: Square) { @stroke = Stroke { mark: @brush, squares: [square] } }

pub fn extend_stroke(square: Square) {
  if edit @stroke is some(held) and held.squares.last() != square { held.squares.push(square) }
}

pub fn end_stroke() {
  @current.paint(@stroke.take() else return)
  save()
}

pub fn cancel_stroke() { @stroke = none }

pub fn set_sun(sun: Sun) {
  @current.set_sun(sun)
  save()
}

pub fn rename(typed: Str) {
  @current.rename(typed)
  save()
}

pub fn start_from_snow() {
  @current.start_from(Design { drawing: Drawing.snowfield() })
  save()
}

// A made valley's name comes too, or saving it unchanged would take its name away.
pub fn start_from_open_valley() {
  var called = ""
  if game.course is :made(made) {
    vault.catch_up()
    called = progress.shelf.name_of(made.drawing) else ""
  }

  @current.start_from(Design { drawing: Drawing.of(game.trip.start).centered(), name: called })
  save()
}

// A stroke that's under way is the latest step.
pub fn undo_step() {
  if @stroke.take() is not none { return }
  @current.undo()
  save()
}

pub fn save_and_play() {
  some(:playable(made)) = @verdict else return
  game.keep_and_open(made, @name)
  close()
}

// A yes is for the draft that was asked about, even if another tab changes it meanwhile. It counts
// only while the two valleys stand as they did when the question was worded.
pub fn replace_open_valley() {
  some(:playable(made)) = @verdict else return
  :made(opened) = game.course else return
  (former, called) = (opened.drawing, @name)
  vault.catch_up()
  former_name = progress.shelf.name_of(former) else return say_too_late()
  if former != made.drawing {
    asked = [former, made.drawing].map(drawing => progress.listing_of(drawing))
    is_sure = await dialog.confirm(
      "Replace “{former_name}”?",
      detail: words.for_replacing(asked[1].name),
      accept: "Replace",
      is_destructive: true,
    )
    if not is_sure { return }
    vault.catch_up()
    if progress.shelf.name_of(former) is none { return say_too_late() }
    if [former, made.drawing].map(drawing => progress.listing_of(drawing)) != asked {
      return say_not_replaced("Another tab changed My valleys while you were being asked.")
    }
  }

  if game.replace_and_open(former, made, called) { close() } else { say_too_late() }
}

fn say_too_late() {
  say_not_replaced("Another tab has deleted or replaced that valley.")
}

fn say_not_replaced(reason: Str) { toasts.show("Nothing was replaced. {reason}", kind: :error) }
