// The screen on which a valley is made.
import icons { Icon }
import ./board { Board }
import ./compass { Sun }
import ./drawing { Mark }
import ./game
import ./words
import ./workshop

pub view Maker() {
  live has_par = workshop.verdict is some(:playable(_))

  <header class="heading">
    <h1 tabindex="-1" autofocus>"Make a valley"</h1>
    <button on.click={workshop.close()}><Icon name={icons.arrow_left}/>"Back"</button>
  </header>
  <div class="standing">
    <p
      class="verdict"
      class.par={@has_par}
      class.trouble={workshop.verdict is not none and not @has_par}
      role="status"
    >
      {words.for_verdict(workshop.verdict)}
    </p>
    <button disabled={not workshop.can_undo} on.click={workshop.undo_step()}>
      <Icon name={icons.undo_2}/>"Undo"
    </button>
  </div>
  <div class="stage easel">
    <Board/>
  </div>
  <div class="starts">
    <button on.click={workshop.start_from_snow()}>"Start from snow"</button>
    <button on.click={workshop.start_from_open_valley()}>"Copy open valley"</button>
  </div>
  <Brushes/>
  <Suns/>
  <form on.submit={workshop.save_and_play()}>
    <input
      aria-label="Name"
      placeholder="Name your valley"
      autocomplete="off"
      value={workshop.name}
      on.input={workshop.rename(value)}
    />
    if game.course is :made(_) {
      <button
        type="button"
        class="replace"
        disabled={not @has_par}
        on.click={await workshop.replace_open_valley()}
      >
        "Replace"
      </button>
    }
    <button class="primary" disabled={not @has_par}>"Save and play"</button>
  </form>
  <p id="how-to-paint" class="how">
    "Tap or drag to paint. On the squares, the arrow keys move and Space paints. Z undoes."
  </p>
}

view Brushes() {
  <fieldset class="brushes">
    <legend class="eyebrow">"Paint"</legend>
    for mark in Mark.all {
      <label>
        <input
          type="radio"
          name="brush"
          checked={mark == workshop.brush}
          on.change={workshop.choose(mark)}
        />
        <i class="mark-{mark.name}"><MarkIcon mark={mark}/></i>
        {mark.label}
      </label>
    }
  </fieldset>
}

view MarkIcon(mark: Mark) {
  match mark {
    :snow => <Icon name={icons.snowflake}/>
    :bare => <Icon name={icons.square_dashed}/>
    :water => <Icon name={icons.droplet}/>
    :boulder => <Icon name={icons.mountain}/>
    :crate => <Icon name={icons.package}/>
    :spruce => <Icon name={icons.tree_pine}/>
    :hut => <Icon name={icons.house}/>
    // Lucide has no sled.
    :sled => <svg class="sled" viewBox="0 0 24 24" aria-hidden="true">
      <path d="M2 19h16a4 4 0 0 0 4-4M3 6l2 7h12M7 13v6M14 13v6"/>
    </svg>
  }
}

view Suns() {
  <fieldset class="suns">
    <legend class="eyebrow">"Starting sun"</legend>
    for sun in Sun.all {
      <label>
        <input
          type="radio"
          name="sun"
          checked={sun == workshop.shown.sun}
          on.change={workshop.set_sun(sun)}
        />
        {sun.initials}
      </label>
    }
  </fieldset>
}
