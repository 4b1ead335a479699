// What the page says about the game.
import ./compass { Direction }
import ./drawing { Drawing, Fault, Mark }
import ./grid { Square, squares }
import ./replacement { TooLate }
import ./solver { Hint }
import ./valley { Refusal, Snow, Valley, starting_snow }
import ./verdict { Verdict }

pub fn for_status(valley: Valley, refusal: Refusal?, hint: Hint?) -> Text {
  if hint is some(advice) { return for_hint(advice) }
  if refusal is some(reason) and not valley.is_stranded() { return for_refusal(reason) }
  for_position(valley)
}

fn for_hint(hint: Hint) -> Text {
  match hint {
    :go(direction, moves) =>
      "Go {direction.name}. The hut is {moves.with_noun("move", "moves")} away."
    :go_back(moves) =>
      "There's no way to the hut from here. Go back {moves.with_noun("move", "moves")}."
    :cannot_tell => "The hint can't tell. It's too tangled from here."
  }
}

fn for_refusal(refusal: Refusal) -> Str {
  match refusal {
    :slush => "That's slush. The sled needs snow that's firm already."
    :stuck_crate => "The crate won't budge. It needs open snow behind it."
    :already_home => "You're at the hut."
    :obstacle(:water) => "That's open water."
    :obstacle(:boulder) => "A boulder is in the way."
    :obstacle(:spruce) => "A spruce is in the way."
    :obstacle(_) => "There's no snow that way."
  }
}

fn for_position(valley: Valley) -> Text {
  if valley.is_home() { return "You're at the hut." }
  if valley.is_stranded() {
    return "Stranded! The sled has nowhere to go, so undo a move."
  }

  ways = Direction.all.filter(way => valley.can_move(way)).map(way => way.name)
  "You can go {ways.join(" or ")}."
}

pub fn for_score(moves_over_par: Int) -> Text {
  if moves_over_par == 0 { return "There's no shorter way." }
  "There's a way that's {moves_over_par.with_noun("move", "moves")} shorter."
}

pub fn for_verdict(verdict: Verdict?) -> Text {
  match verdict else return "Checking…" {
    :playable(made) => "Par {made.par}"
    :no_way => "No way to the hut"
    :too_tangled => "Too tangled to check"
    :no_sled => "The sled is missing"
    :no_hut => "The hut is missing"
    :no_sled_or_hut => "The sled and the hut are missing"
  }
}

pub fn for_fault(fault: Fault) -> Text {
  match fault {
    :no_sun => "It doesn't say where the sun starts"
    :unknown_sun => "Its sun isn't one of n, ne, e, se, s, sw, w and nw"
    :unknown_letter => "Its drawing has a letter that isn't one of o, x, w, b, c, t, h and s"
    :too_large => "Its drawing is larger than nine rows of nine letters"
    :several(mark) => "It has more than one {mark.name}"
  }
}

// The picture, for someone who can't see it.
pub fn for_picture(valley: Valley) -> Text {
  things = squares.filter(square => valley.terrain.at(square) is not :snow | :bare)
  places = things.map(square => "{valley.terrain.at(square).name} {offset(valley.sled, square)}")
  "The sun is in the {valley.sun.name}. From the sled: {places.join(", ")}. "
    + "Shaded snow: {for_snow(valley, :frozen)}. Thawing snow: {for_snow(valley, :thawing)}. "
    + "{for_reach(valley)} Bare ground: {for_bare_ground(valley)}. "
    + "Every other square within that reach is slush."
}

fn for_snow(valley: Valley, snow: Snow) -> Text {
  nearest_first(
    valley.sled,
    squares.filter(square => valley.terrain.at(square) == :snow and valley.snow_at(square) == snow),
  )
}

fn for_reach(valley: Valley) -> Text {
  open = Direction.all.filter(way => reach(valley, way) > 0)
  closed = Direction.all.filter(way => not open.has(way))
  limit = "no farther {series(closed.map(way => way.name), "or")}"
  if open.is_empty() { return "The valley reaches {limit}." }
  legs = series(open.map(way => "{reach(valley, way)} {way.name}"), "and")
  "The valley reaches {legs}{if closed.is_empty() { "" } else { ", and {limit}" }}."
}

fn for_bare_ground(valley: Valley) -> Text {
  reaches = Direction.all.map(way => (way, reach(valley, way)))
  within = squares.filter(square => {
    reaches.all(((way, most)) => distance(valley.sled, square, way) <= most)
  })

  nearest_first(valley.sled, within.filter(square => valley.terrain.at(square) == :bare))
}

// How far beyond the sled there's anything but bare ground.
fn reach(valley: Valley, way: Direction) -> Int {
  ground = squares.filter(square => valley.terrain.at(square) != :bare)
  ground.map(square => distance(valley.sled, square, way)).max() else panic("the sled is on snow")
}

// The nearest squares come first, since the next move depends on them.
fn nearest_first(sled: Square, found: [Square]) -> Text {
  if found.is_empty() { return "none" }
  found
    .sorted_by(square => (square.x - sled.x).abs() + (square.y - sled.y).abs())
    .map(square => offset(sled, square))
    .join("; ")
}

fn series(items: [Text], conjunction: Str) -> Text {
  if items.size <= 1 { return items.join("") }
  "{items[..items.size - 1].join(", ")} {conjunction} {items[items.size - 1]}"
}

fn distance(from: Square, to: Square, way: Direction) -> Int {
  (to.x - from.x) * way.dx + (to.y - from.y) * way.dy
}

fn offset(from: Square, to: Square) -> Text {
  legs = Direction.all
    .filter(way => distance(from, to, way) > 0)
    .map(way => "{distance(from, to, way)} {way.name}")

  if legs.is_empty() { "here" } else { legs.join(" and ") }
}

// The maker's picture. It may have no sled to count from, so this goes by rows and columns.
pub fn for_drawing(drawing: Drawing) -> Text {
  snow = starting_snow(drawing.terrain(), drawing.sun)
  var text =
    "The sun is in the {drawing.sun.name}. Rows count from the north, and columns from the west."
  for mark in [Mark.sled, :hut, :boulder, :crate, :spruce, :water, :bare] {
    found = squares.filter(square => drawing.at(square) == mark)
    if not found.is_empty() { text.add(" {mark.label}: {by_rows(found)}.") }
  }

  open = squares.filter(square => drawing.at(square).tile == :snow)
  shaded = open.filter(square => snow[square.index()] == :frozen)
  thawing = open.filter(square => snow[square.index()] == :thawing)
  "{text} Shaded snow: {by_rows(shaded)}. Thawing snow: {by_rows(thawing)}. The rest is slush."
}

fn by_rows(found: [Square]) -> Text {
  var rows = List<Text>()
  for y in 0..grid.side {
    columns = found.filter(square => square.y == y).map(square => "{square.x + 1}")
    if columns.size == grid.side {
      rows.push("all of row {y + 1}")
    } else if columns.size > 0 {
      rows.push(
        "row {y + 1}, {if columns.size == 1 { "column" } else { "columns" }} {columns.join(", ")}"
      )
    }
  }

  if rows.is_empty() { "none" } else { rows.join("; ") }
}

// What Replace will do. `twin` names the valley that's the same as the draft, if there is one.
pub fn for_replacing(twin: Text?) -> Text {
  loss = "Its best and its trip will go."
  name = twin else return loss
  "{loss} You already have the new version, as “{name}”. That one takes the draft's name, and "
    + "keeps its own place, best and trip."
}

pub fn for_too_late(reason: TooLate) -> Text {
  "Nothing was replaced. " + match reason {
    :former_has_gone => "Another tab has deleted or replaced that valley."
    :list_has_changed => "Another tab changed My valleys while you were being asked."
  }
}
