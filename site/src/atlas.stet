// The dialog that lists every valley, with a small map of each.
import browser
import icons { Icon }
import widgets/dialog
import widgets/toasts
import ./checks
import ./game
import ./grid { squares }
import ./camera { Camera }
import ./copier { Copier }
import ./course { Course, id_for, most_stars }
import ./design { Design }
import ./drawing { Drawing }
import ./levels { levels }
import ./progress
import ./stars { Stars }
import ./words
import ./workshop

pub view Atlas(on.close) {
  // A made valley that has been chosen, and may still be waiting for its par.
  var wanted: Drawing? = none

  task open_wanted {
    restart on @wanted

    drawing = @wanted else return
    if await checks.check(drawing) is :playable(made) {
      game.open_course(:made(made))
      await on.close()
    }
  }

  <dialog.Dialog class="atlas" aria-label="Choose a valley" on.close={on.close()}>
    <div class="dialog-title">
      <h2>"Valleys"</h2>
      <p class="total">"{progress.total_stars} of {levels.size * most_stars} stars"</p>
      <button class="make primary" on.click={workshop.open()}>
        <Icon name={icons.paintbrush}/>"Make a valley"
      </button>
      <button on.click={on.close()}>"Close"</button>
    </div>
    <ol>
      for index, level in levels key index {
        course = Course.level(index + 1)
        is_current = course == game.course
        <li>
          <button
            class="valley"
            aria-current={is_current}
            autofocus={is_current}
            on.click={
              game.open_course(course)
              on.close()
            }
          >
            <SmallMap drawing={Drawing.of(level.start())}/>
            <span class="name">"{index + 1}. {level.name}"</span>
            <Record course={course}/>
          </button>
        </li>
      }
    </ol>
    <h3 id="my-valleys" tabindex="-1">"My valleys"</h3>
    if progress.shelf.cards.is_empty() {
      <p class="none-yet">"The valleys that you make, or open from a link, are kept here."</p>
    } else {
      <ul aria-labelledby="my-valleys">
        for (drawing, card) in progress.shelf.listed() key id_for(drawing) {
          <MadeCard design={Design { drawing, name: card.name }} on.choose={@wanted = drawing}/>
        }
      </ul>
    }
  </dialog.Dialog>
}

view Record(course: Course) {
  under_way = progress.moves_under_way(course)

  <Stars count={progress.stars(course)}/>
  <small>
    if progress.best(course) is some(best) { "Best {best} · " }
    "Par {course.par()}"
  </small>
  if under_way > 0 {
    <span class="under-way">"{under_way.with_noun("move", "moves")} under way"</span>
  }
}

view MadeCard(design: Design, on.choose) {
  // The link, if the browser wouldn't copy it.
  var uncopied: Text? = none
  live verdict = checks.verdict_on(design.drawing)
  live is_current = game.course is :made(open) and open.drawing == design.drawing

  fn copy_link() {
    link = "{window.location.origin}{window.location.pathname}?{design.query()}"
    @uncopied = none
    match await Copier.write(link) {
      :copied => toasts.show("Link copied.", kind: :success)
      else => @uncopied = link
    }
  }

  fn ask_to_delete() {
    is_sure = await dialog.confirm(
      "Delete “{design.name}”?",
      detail: "Its best and its trip go with it.",
      accept: "Delete",
      is_destructive: true,
    )
    if not is_sure { return }
    game.delete_and_leave(design.drawing)
    Window.focus("my-valleys")
  }

  <li class="made">
    <button
      class="valley"
      aria-current={@is_current}
      autofocus={@is_current}
      disabled={@verdict is some(reached) and reached is not :playable(_)}
      on.click={on.choose()}
    >
      <SmallMap drawing={design.drawing}/>
      <span class="name">{design.name}</span>
      if @verdict is some(:playable(made)) {
        <Record course={:made(made)}/>
      } else {
        <small>{words.for_verdict(@verdict)}</small>
      }
    </button>
    <div class="tools" role="group" aria-label={design.name}>
      <button class="ghost" on.click={await copy_link()}>
        <Icon name={icons.link}/>"Copy link"
      </button>
      <button class="ghost" on.click={await ask_to_delete()}>
        <Icon name={icons.trash_2}/>"Delete"
      </button>
    </div>
    if @uncopied is some(link) {
      <p role="alert">"This browser wouldn't copy it, so here it is."</p>
      <input aria-label="Link" readonly autofocus value={link} on.mount={element.select()}/>
    }
  </li>
}

view SmallMap(drawing: Drawing) {
  camera = Camera(drawing.terrain(), 1.0, 1.0)
  reach = camera.radius / camera.scale

  <svg
    class="map"
    aria-hidden="true"
    viewBox="{camera.focus.x - reach} {camera.focus.y - reach} {reach * 2.0} {reach * 2.0}"
  >
    for index, square in squares key index {
      <rect
        class="tile-{drawing.at(square).tile.name}"
        class.sled={drawing.at(square) == :sled}
        x={F64(square.x) - 0.45}
        y={F64(square.y) - 0.45}
        width="0.9"
        height="0.9"
        rx="0.2"
      />
    }
  </svg>
}
