// The words and controls beside the canvas.
import icons { Icon }
import ./game
import ./levels { levels }
import ./progress
import ./session { farthest_look }

pub view Briefing() {
  <section class="briefing">
    match game.course {
      :level(number) => {
        <p class="eyebrow">"Valley {number} of {levels.size}"</p>
        <h2>{levels[number - 1].name}</h2>
        <p class="note" class.spent={game.valley.is_home()}>{levels[number - 1].note}</p>
      }
      :made(made) => {
        <p class="eyebrow">"One of my valleys"</p>
        <h2>{progress.shelf.name_of(made.drawing) else ""}</h2>
      }
    }
  </section>
}

// The card at the hut goes in `children`.
pub view Controls(children: view()) {
  <section class="controls">
    <dl class="figures">
      <div><dt>"Moves"</dt><dd>{game.moves}</dd></div>
      <div><dt>"Par"</dt><dd>{game.course.par()}</dd></div>
      <div>
        <dt>"Sun"</dt><dd>"{game.valley.sun.initials} "<small>{game.valley.sun.time}</small></dd>
      </div>
    </dl>
    <p class="report" class.trouble={game.is_in_trouble} role="status">{game.status}</p>
    children()
    <div class="actions">
      <button
        class.primary={game.valley.is_stranded()}
        disabled={not game.can_undo}
        on.click={game.undo_move()}
      >
        <Icon name={icons.undo_2}/>"Undo"
      </button>
      <button disabled={game.moves == 0} on.click={game.restart()}>
        <Icon name={icons.rotate_ccw}/>"Restart"
      </button>
      <HintButton/>
    </div>
    <LookAhead/>
  </section>
}

// The key makes Go back another control, so the second half of a double press on Hint misses it.
view HintButton() {
  <button
    id="hint"
    key={game.is_dead_end}
    disabled={game.valley.is_home()}
    on.click={
      game.ask_for_hint()
      if game.awaits_advice { await until not game.awaits_advice }
      Window.focus("hint")
    }
  >
    <Icon name={icons.lightbulb}/>
    if game.is_dead_end { "Go back" } else { "Hint" }
  </button>
}

view LookAhead() {
  <div class="look-ahead" role="group" aria-label="Look ahead">
    <p><span class="eyebrow">"Look ahead"</span><small>"or drag the sun"</small></p>
    for count in 0..=farthest_look {
      <button aria-pressed={count == game.moves_ahead} on.click={game.look_ahead(count)}>
        if count == 0 { "Now" } else { "+{count}" }
      </button>
    }
  </div>
}
