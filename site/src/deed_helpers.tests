// Things that a player can do to some small made valleys, and a plain model of what they leave.
import random
import test_tabs { BrowserTab }
import ./compass { Sun }
import ./list_helpers { choose_made, delete_valley }
import ./maker_helpers { open_maker, save_as }
import ./play_helpers { drive }

// Each valley is the grove, and is named for its sun. Going east crosses it, and so does going west
// first.
pub type Deed = add(Sun) | delete(Sun) | cross(Sun, moves: Int) | begin(Sun, moves: Int)

pub fn Deed.sun(self) -> Sun {
  match self {
    :add(sun) | :delete(sun) | :cross(sun, _) | :begin(sun, _) => sun
  }
}

pub fn Deed.perform(self, tab: BrowserTab) {
  match self {
    :add(sun) => {
      open_maker(tab)
      tab.click(sun.initials)
      save_as(tab, sun.name)
    }
    :delete(sun) => delete_valley(tab, sun.name)
    :cross(sun, moves) => play(tab, sun, "we".repeat(moves / 2) + "e")
    :begin(sun, moves) => play(tab, sun, "wew"[..moves])
  }
}

fn play(tab: BrowserTab, sun: Sun, route: Str) {
  choose_made(tab, sun.name)
  tab.press("r")
  drive(tab, route)
}

pub data Standing { best: Int? = none, under_way: Int = 0 }
pub data Model { valleys: Map<Sun, Standing> }

pub fn Model.of_earlier_saves() -> Model {
  var valleys = Map<Sun, Standing>()
  valleys[:southwest] = Standing {}
  valleys[:east] = Standing { under_way: 1 }
  valleys[:north] = Standing { best: 5, under_way: 2 }
  Model { valleys }
}

pub fn Model.apply(edit self, deed: Deed) {
  match deed {
    :add(sun) => if not @valleys.has(sun) { @valleys[sun] = Standing {} }
    :delete(sun) => _ = @valleys.swap_remove(sun)
    :cross(sun, moves) => if edit @valleys.get(sun) is some(standing) {
      standing = Standing { best: min(moves, standing.best else moves) }
    }
    :begin(sun, moves) => if edit @valleys.get(sun) is some(standing) { standing.under_way = moves }
  }
}

// What My valleys should say, sorted.
pub fn Model.cards(self) -> List<Text> {
  @valleys
    .map((sun, standing) => {
      best = standing.best.map(moves => "Best {moves} · ") else ""
      trip = " {standing.under_way.with_noun("move", "moves")} under way"
      "{sun.name} {best}Par 1{if standing.under_way > 0 { trip } else { "" }}"
    })
    .sorted()
}

// Something that a tab can do while it shows these valleys.
pub fn Model.draw_deed(self, edit dice: random.Rng, can_delete: Bool = true) -> Deed {
  sun = [Sun.north, :east, :south][dice.below(3)]
  if not @valleys.has(sun) { return :add(sun) }
  match dice.below(if can_delete { 5 } else { 4 }) {
    0 | 1 => :cross(sun, 1 + 2 * dice.below(3))
    2 | 3 => :begin(sun, 1 + dice.below(3))
    else => :delete(sun)
  }
}
