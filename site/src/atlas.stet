// The dialog that lists every valley, with a small map of each.
import widgets/dialog
import ./game
import ./grid { squares }
import ./camera { Camera }
import ./course { Course, most_stars }
import ./levels { Level, levels }
import ./progress
import ./stars { Stars }

pub view Atlas(on.close) {
  <dialog.Dialog class="atlas" aria-label="Choose a valley" on.close={on.close()}>
    <div class="dialog-title">
      <h2>"Valleys"</h2>
      <p class="total">"{progress.total_stars} of {levels.size * most_stars} stars"</p>
      <button on.click={on.close()}>"Close"</button>
    </div>
    <ol>
      for index, level in levels key index {
        course = Course.level(index + 1)
        is_current = course == game.course
        under_way = progress.moves_under_way(course)
        <li>
          <button
            aria-current={is_current}
            autofocus={is_current}
            on.click={
              game.open_level(course)
              on.close()
            }
          >
            <SmallMap level={level}/>
            <span class="name">"{index + 1}. {level.name}"</span>
            <Stars count={progress.stars(course)}/>
            <small>
              if progress.best(course) is some(best) { "Best {best} · " }
              "Par {level.par}"
            </small>
            if under_way > 0 {
              <span class="under-way">"{under_way.with_noun("move", "moves")} under way"</span>
            }
          </button>
        </li>
      }
    </ol>
  </dialog.Dialog>
}

view SmallMap(level: Level) {
  valley = level.start()
  camera = Camera(valley.terrain, 1.0, 1.0)
  reach = camera.radius / camera.scale

  <svg
    class="map"
    aria-hidden="true"
    viewBox="{camera.focus.x - reach} {camera.focus.y - reach} {reach * 2.0} {reach * 2.0}"
  >
    for index, square in squares key index {
      <rect
        class="tile-{valley.terrain.at(square).name}"
        class.sled={square == valley.sled}
        x={F64(square.x) - 0.45}
        y={F64(square.y) - 0.45}
        width="0.9"
        height="0.9"
        rx="0.2"
      />
    }
  </svg>
}
