// The card that greets the sled at the hut.
import ./course { most_stars }
import ./game
import ./levels { levels }
import ./progress
import ./stars { Stars }
import ./words

pub view Arrival(on.browse) {
  <div id="arrival" class="arrival" role="group" aria-label="At the hut" on.mount={present()}>
    <div class="reward">
      <Stars count={game.course.stars(game.moves)}/>
      <h2>"Home in {game.moves.with_noun("move", "moves")}"</h2>
    </div>
    <p>{words.for_score(game.moves - game.course.par())}</p>
    if game.course == :level(levels.size) {
      <p>
        "That was the last valley. You have {progress.total_stars} of {levels.size * most_stars} stars."
      </p>
    }
    <div class="choices">
      <button on.click={game.restart()}>"Play again"</button>
      if game.course is :level(number) and number < levels.size {
        <button id="onward" class="primary" on.click={game.open_course(:level(number + 1))}>
          "Next valley"
        </button>
      } else {
        <button id="onward" class="primary" on.click={on.browse()}>"All valleys"</button>
      }
    </div>
  </div>
}

// Focus alone would scroll the button to the middle of a small screen, and the picture off it.
fn present() {
  Window.scroll_into_view("arrival")
  Window.focus("onward")
}
