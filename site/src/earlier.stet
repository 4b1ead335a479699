// The earlier form of saves, in which all the valleys share four keys. No other file knows how it's
// spelled. It's read where it lies, since a copy would need room, and it's written only to take a
// valley out.
import json { Json }
import ./card { Card, Place }
import ./compass { Direction }
import ./course { Course, CourseId, id_for }
import ./design { Design, title }
import ./drawing { Drawing }
import ./levels { levels }

pub type EarlierKey = valleys | scores | routes | bookmark

// `latest` is the course that was last open.
pub data Earlier { cards: Map<Drawing, Card>, scores: Scores, routes: Routes, latest: CourseId }

pub fn Earlier.read(texts: Map<EarlierKey, Text>) -> Earlier {
  bookmark = trip_on(texts.get(:bookmark) else "") else TripLine {}
  Earlier {
    cards: read_cards(texts.get(:valleys) else ""),
    scores: read_scores(texts.get(:scores) else "") else Scores(),
    // The first version saved only the bookmark, so that has the last word on its valley.
    routes: read_routes(texts.get(:routes) else "").keeping(bookmark),
    latest: bookmark.course,
  }
}

// A text has lost this valley, and has kept every other's name, place, best and trip. A line that
// can't be read stays too.
pub spec fn loses_only(drawing: Drawing, key: EarlierKey, before: Str, after: Str) -> Bool {
  (id, lines, left) = (id_for(drawing), before.split('\n').remaining(), after.parts('\n'))
  match key {
    :valleys => left.size == lines.size and every number in 0..lines.size {
      left[number] == if valley_on(lines[number])?.drawing == drawing { "" } else { lines[number] }
    }
    :scores => if read_scores(before) is some(found) and found.bests.has(id) {
      any kept: Scores {
        json.spells(after, kept) and not kept.bests.has(id) and every other: CourseId {
          other == id or kept.bests.get(other) == found.bests.get(other)
        }
      }
    } else {
      after == before
    }
    :routes | :bookmark => {
      others = lines.filter(line => trip_on(line)?.course != id)
      if others.is_empty() { after == "" } else { left == others }
    }
  }
}

// Takes a made valley out of one of the four texts.
pub fn without(key: EarlierKey, text: Str, drawing: Drawing) -> Text {
  claim loses_only(drawing, key, text, result)

  (id, lines) = (id_for(drawing), text.split('\n').list())
  match key {
    // A valley's place is its line's number, so the line stays, empty.
    :valleys =>
      joined(lines.map(line => if valley_on(line)?.drawing == drawing { "" } else { line }))
    :scores => {
      found = read_scores(text) else return text
      if found.bests.has(id) { json.encode(found.without(drawing)) } else { text }
    }
    :routes | :bookmark => {
      spec all = text.split('\n').remaining()
      var others = List<Str>()
      for done, line in lines {
        invariant others == all[..done].filter(it => trip_on(it)?.course != id)
        invariant every it in others { not it.has('\n') }

        if trip_on(line)?.course != id { others.push(line) }
      }

      joined(others)
    }
  }
}

fn joined(lines: [Str]) -> Text {
  proved require every line in lines { not line.has('\n') }
  claim if lines.is_empty() { result == "" } else { result.parts('\n') == lines }

  lines.join("\n")
}

// "valleys" has a line for each made valley, which is spelled as its link is. One that can't be
// read costs no other its place.
fn read_cards(text: Str) -> Map<Drawing, Card> {
  var cards = Map<Drawing, Card>()
  for number, line in text.lines() {
    found = valley_on(line) else continue
    place = cards.get(found.drawing)?.place else Place { number, first: "" }
    cards[found.drawing] = Card { name: title(found.name), place }
  }

  cards
}

fn valley_on(line: Str) -> Design? {
  found = Design.read(line) catch _ { return none }
  Design { ..found, drawing: found.drawing.trimmed() }
}

// "scores" has all the bests. It may hold a number that no trip could make, so other files have to
// go through `best`.
pub type Scores { bests: Map<CourseId, Int> = Map() }
pub Scores is Json { is_saved = true }

fn Scores.new() -> Scores {
  claim result.bests.is_empty()

  Scores {}
}

fn read_scores(text: Str) -> Scores? { json.try_decode<Scores>(text) else salvage(text) }

// Reads each best by itself, so that one which isn't a whole number costs no other valley its own.
fn salvage(text: Str) -> Scores? {
  lenient = json.Options { allow_duplicates: true, keep_deeper_raw: true }
  saved = json.parse_with(text, lenient) catch _ { return none }
  var scores = Scores()
  for member in try saved.at("bests").as_object() {
    number = member.value.as_float() else continue
    if number.to_int() is some(moves) and F64(moves) == number { scores.bests[member.name] = moves }
  }

  scores
}

pub fn Scores.best(self, course: Course) -> Int? {
  // No best that's shown, or that earns stars, is below par.
  claim if result is some(moves) { moves >= course.par() and @bests.get(course.id()) == moves }
  claim if @bests.get(course.id()) is some(moves) and moves >= course.par() { result == moves }

  moves = try @bests.get(course.id())
  if moves >= course.par() { moves } else { none }
}

fn Scores.without(self, drawing: Drawing) -> Scores {
  claim not result.bests.has(id_for(drawing))

  // No other valley has its best changed, and so none of the twelve does.
  claim every other: CourseId {
    other == id_for(drawing) or result.bests.get(other) == @bests.get(other)
  }

  claim every level in levels { result.bests.get(level.name) == @bests.get(level.name) }

  var kept = self
  _ = kept.bests.swap_remove(id_for(drawing))
  kept
}

// "routes" has a line for each valley's trip, and "bookmark" is one more such line.
data TripLine { course: CourseId = "", route: List<Direction> = [] }

TripLine is Json {
  is_saved = true
  course as "level"
}

fn trip_on(line: Str) -> TripLine? { json.try_decode<TripLine>(line) }

// The latest route in each valley, under the course's id.
pub type Routes { by_course: Map<CourseId, List<Direction>> = Map() }

pub fn Routes.of(self, id: CourseId) -> List<Direction> { @by_course.get(id) else [] }

fn Routes.keeping(take self, trip: TripLine) -> Routes {
  claim trip.course == "" or result.of(trip.course) == trip.route

  // No other valley gains a trip, or has its own changed.
  claim every other: Text {
    other == trip.course or result.of(other) == (old self).of(other)
  }

  if trip.course != "" { @by_course[trip.course] = trip.route }
  self
}

// A line that can't be read costs no other valley its trip.
fn read_routes(text: Str) -> Routes {
  var found = Routes {}
  for line in text.lines() {
    if trip_on(line) is some(trip) { found = found.keeping(trip) }
  }

  found
}
