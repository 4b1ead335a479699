// The key to the picture, and the dialog that gives the rules.
import icons { Icon }
import widgets/dialog
import widgets/shortcuts
import ./keys

pub view Legend() {
  <section class="legend" aria-label="Key to the snow">
    <ul>
      <li><i class="frozen"></i><b>"Shaded"</b>" Firm."</li>
      <li><i class="thawing"></i><b>"Thawing"</b>" Firm for this move."</li>
      <li><i class="slush"></i><b>"Slush"</b>" Too soft to enter."</li>
      <li>
        <i class="slush"><Icon name={icons.asterisk}/></i><b>"Next"</b>" Shade is coming here."
      </li>
    </ul>
    <p>"Steer with the arrow keys, or tap or swipe."</p>
  </section>
}

pub view Rules(on.close) {
  <dialog.Dialog class="rules" aria-label="The rules" on.close={on.close()}>
    <div class="dialog-title">
      <h2>"How to play"</h2>
      <button on.click={on.close()}>"Close"</button>
    </div>
    <div class="columns">
      <ol class="wide">
        <li>
          <b>"Reach the red hut"</b>" in as few moves as you can. Par is the fewest possible."
        </li>
        <li>
          <b>"Each move swings the sun"</b>
          " one compass point clockwise, so eight moves bring it back. You can't stand and wait."
        </li>
        <li>
          <b>"Tall things cast shade."</b>
          " A boulder or the hut shades one square, a crate two and a spruce three."
          " Each also shades the square that it stands on."
        </li>
        <li>
          <b>"Two turns of sun make slush."</b>
          " One turn of shade makes it firm again."
        </li>
        <li>
          <b>"The sled enters only snow that's firm"</b>
          " when the move begins. It does no harm if the snow then melts beneath you."
        </li>
        <li>
          <b>"Drive into a crate to push it"</b>
          " onto any open snow or slush. Its shadow goes with it."
        </li>
      </ol>
      <div>
        <shortcuts.Sheet commands={keys.commands}/>
        <p>"W, A, S and D steer too."</p>
      </div>
    </div>
  </dialog.Dialog>
}
