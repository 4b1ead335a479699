// The card that greets the sled at the hut.
import ./game
import ./levels { levels, most_stars }
import ./progress
import ./stars { Stars }
import ./words

pub view Arrival(on.browse) {
  <div id="arrival" class="arrival" role="group" aria-label="At the hut" on.mount={present()}>
    <div class="reward">
      <Stars count={game.level.stars(game.moves)}/>
      <h2>"Home in {game.moves} moves"</h2>
    </div>
    <p>{words.for_score(game.moves - game.level.par)}</p>
    if game.level_number == levels.size {
      <p>
        "That was the last valley. You have {progress.total_stars} of {levels.size * most_stars} stars."
      </p>
    }
    <div class="choices">
      <button on.click={game.restart()}>"Play again"</button>
      if game.level_number < levels.size {
        <button id="onward" class="primary" on.click={game.open_level(game.level_number + 1)}>
          "Next valley"
        </button>
      } else {
        <button id="onward" class="primary" on.click={on.browse()}>"All valleys"</button>
      }
    </div>
  </div>
}

// Focus alone would scroll the button to the middle of a small screen, and the picture off it.
fn present() {
  Window.scroll_into_view("arrival")
  Window.focus("onward")
}
