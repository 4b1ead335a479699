import icons { Icon }
import widgets/dialog
import widgets/toasts
import widgets/tooltips
import ./arrival { Arrival }
import ./atlas { Atlas }
import ./copier { BrowserCopier, Copier }
import ./game
import ./help { Legend, Rules }
import ./keys
import ./maker { Maker }
import ./notice { Notice }
import ./panel { Briefing, Controls }
import ./progress
import ./sound
import ./stage { Stage }
import ./vault
import ./workshop

with Copier = BrowserCopier {}

// These cover every handler and task, including those that are added later. A score or a bookmark
// is saved in one way only, and is always that of the session that's being played. What
// progress.save then puts in storage is only tested.
claim before progress.save(saved) { identical(saved, game.current) }
claim never uses vault.record except [progress.save]

claim never uses Storage.set except [
  progress.save,
  progress.keep,
  progress.replace_valley,
  vault.delete_at_once,
  sound.toggle,
  workshop.save,
]

// A made valley is deleted, or replaced by a changed one, only after the player has said yes.
claim before vault.delete_at_once(_) { dialog.confirm returned true }
claim before progress.replace_valley(_, _, _) { dialog.confirm returned true }
claim before vault.clear(_) { dialog.confirm returned true }
claim before vault.delete_in_turn(_) { dialog.confirm returned true }

type DialogName = atlas | rules

view Page() {
  <main class="game dark" on.keydown={keys.press(event)}>
    if game.is_opening {
      <p class="opening" role="status">"Checking the valley…"</p>
    } else if workshop.is_open {
      <Maker/>
    } else {
      <Game/>
    }
    <dialog.ConfirmDialog/>
    <Notice/>
    <toasts.ToastList/>
    <tooltips.Tooltips/>
  </main>
}

view Game() {
  var open_dialog: DialogName? = none

  <header class="masthead">
    <h1>"Snow Under the Midnight Sun"</h1>
    <SoundButton/>
    <button
      class="ghost icon"
      aria-label="How to play"
      data-tip="How to play"
      on.click={@open_dialog = :rules}
    >
      <Icon name={icons.circle_question_mark}/>
    </button>
    <button on.click={@open_dialog = :atlas}><Icon name={icons.map}/>"Valleys"</button>
  </header>
  <Briefing/>
  <div class="stage">
    <Stage/>
  </div>
  <Controls>
    if game.valley.is_home() { <Arrival on.browse={@open_dialog = :atlas}/> }
  </Controls>
  <Legend/>
  if @open_dialog == :atlas { <Atlas on.close={@open_dialog = none}/> }
  if @open_dialog == :rules { <Rules on.close={@open_dialog = none}/> }
}

view SoundButton() {
  label = if sound.is_on { "Turn sound off" } else { "Turn sound on" }

  <button class="ghost icon" aria-label={label} data-tip={label} on.click={sound.toggle()}>
    <Icon name={if sound.is_on { icons.volume_2 } else { icons.volume_x }}/>
  </button>
}
