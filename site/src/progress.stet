// What the browser remembers between visits.
import json { Json }
import storage
import ./compass { Direction }
import ./course { Course, key_for }
import ./drawing { Drawing }
import ./levels { levels }
import ./scores { Scores, read_scores }
import ./session { Session }
import ./shelf { Shelf }
import ./trip { Trip }
import ./valley { played }
import ./verdict { Made }

// Where the player left off. The moves are made again to get back there, so a saved game that has
// been tampered with can't break a rule.
pub data Bookmark { level: Text = "", route: List<Direction> = [] }
Bookmark is Json

fn Bookmark.new(session: Session) -> Bookmark {
  Bookmark { level: session.course.key(), route: session.trip.route }
}

// It can lead to one of the twelve, or to the made valley that it's given.
pub fn Bookmark.resume(self, made: Made?) -> Session? {
  claim if result is some(session) {
    session.course.key() == @level
      and session.trip.has_followed(@route)
      and (played(session.trip.start, @route) is none or session.trip.route == @route)
  } else {
    (every level in levels { level.name != @level })
      and if made is some(given) { Course.made(given).key() != @level }
  }

  if made is some(given) and Course.made(given).key() == @level {
    return Session(:made(given), @route)
  }

  index = try levels.find_where(level => level.name == @level)
  Session(:level(index + 1), @route)
}

// A bookmark leads back to the valley and the trip that it was made from.
pub proof fn resumes_where_left(left: Session, made: Made?) {
  require if left.course is :made(open) { made == open }
  claim if Bookmark(left).resume(made) returns found {
    found is some(resumed) and resumed.course == left.course and resumed.trip == left.trip
  }
}

// The latest route in each valley, under the valley's key.
type Routes { by_level: Map<Text, List<Direction>> = Map() }
Routes is Json

fn Routes.of(self, level: Str) -> List<Direction> { @by_level.get(level) else [] }

fn Routes.keeping(take self, mark: Bookmark) -> Routes {
  claim mark.level == "" or result.of(mark.level) == mark.route

  // No other valley gains a trip, or has its own changed.
  claim every other: Text {
    other == mark.level or result.of(other) == (old self).of(other)
  }

  if mark.level != "" { @by_level[mark.level] = mark.route }
  self
}

fn Routes.forget(edit self, level: Str) {
  claim @of(level).is_empty()
  claim every other: Text { other == level or @of(other) == (old self).of(other) }

  _ = @by_level.swap_remove(level)
}

// Each valley has a line of its own, so one that can't be read costs no other its trip.
fn write_routes(saved: Routes) -> Text {
  saved.by_level.map((level, route) => json.encode(Bookmark { level, route })).join("\n")
}

fn read_routes(text: Str) -> Routes? {
  var found = Routes {}
  for line in text.lines() {
    if json.try_decode<Bookmark>(line) is some(mark) { found = found.keeping(mark) }
  }

  found
}

fn as_it_is(text: Str) -> Text? { text }

fn unchanged(text: Text) -> Text { text }

live saved_scores = storage.slot("scores", Scores(), from_text: read_scores)
live saved_bookmark = storage.slot("bookmark", Bookmark {})
live saved_routes = storage.slot("routes", Routes {}, from_text: read_routes, to_text: write_routes)
live saved_shelf = storage.slot("valleys", "", from_text: as_it_is, to_text: unchanged)

pub live shelf = Shelf.read(@saved_shelf.value)
pub live bookmark = @saved_bookmark.value
pub live total_stars = List.filled_by(levels.size, index => stars(:level(index + 1))).sum()

// An earlier version of the page saves only the bookmark, so that has the last word on its valley.
live routes = @saved_routes.value.keeping(@bookmark)

// The made valley where the player left off, if it was one.
pub fn bookmarked_drawing() -> Drawing? {
  @shelf.names.keys().first_where(drawing => key_for(drawing) == @bookmark.level)
}

pub fn name_of(drawing: Drawing) -> Text? {
  catch_up()
  @shelf.names.get(drawing)
}

pub fn keep(made: Made, name: Str) {
  @saved_shelf.change(it => {
    var kept = Shelf.read(it)
    kept.keep(made.drawing, name)
    it = kept.write()
  })
}

// Removes a made valley, with its best and its trip.
pub fn forget(drawing: Drawing) {
  catch_up()
  if @bookmark.level == key_for(drawing) { @saved_bookmark.set(Bookmark {}) }
  @saved_routes.change(it => it.forget(key_for(drawing)))
  @saved_scores.change(it => it.forget(drawing))
  @saved_shelf.change(it => {
    var kept = Shelf.read(it)
    kept.remove(drawing)
    it = kept.write()
  })
}

// Puts a valley in another's place, or just renames it if they're the same. Gives false, and
// changes nothing, if another tab has already deleted or replaced that one.
pub fn replace_valley(former: Drawing, made: Made, name: Str) -> Bool {
  if name_of(former) is none { return false }
  is_changed = former != made.drawing

  // A valley whose line was lost may have left a best or a trip behind.
  if is_changed and not @shelf.names.has(made.drawing) { forget(made.drawing) }
  @saved_shelf.change(it => {
    var kept = Shelf.read(it)
    kept.replace(former, made.drawing, name)
    it = kept.write()
  })

  if is_changed { forget(former) }
  true
}

pub fn is_deleted(course: Course) -> Bool {
  course is :made(made) and not @shelf.names.has(made.drawing)
}

pub fn route(course: Course) -> List<Direction> {
  catch_up()
  @routes.of(course.key())
}

pub fn moves_under_way(course: Course) -> Int {
  Trip.unfinished(course.start(), @routes.of(course.key())).route.size
}

pub fn best(course: Course) -> Int? { @saved_scores.value.best(course) }

pub fn stars(course: Course) -> Int { best(course).map(moves => course.stars(moves)) else 0 }

// Keeps the player's place, the open valley's trip, and at the hut, the score.
pub fn save(session: Session) {
  catch_up()

  // A tab that missed a deletion would bring back that valley's best and its trip.
  if is_deleted(session.course) { return }

  // A valley that was added while storage was full is saved once there's room.
  if @saved_shelf.has_failed {
    @saved_shelf.change(_ => {})
  }

  // So is the loss of a replaced valley's best, or its old link would bring that back.
  if @saved_scores.has_failed {
    @saved_scores.change(_ => {})
  }

  if session.trip.valley.is_home() { @saved_scores.change(it => it.record(session)) }
  (replaced, latest) = (@bookmark, Bookmark(session))
  @saved_routes.change(it => it = it.keeping(replaced).keeping(latest))

  // If there was no room for that, the bookmark may be the only copy of another valley's trip.
  if replaced.level == latest.level or not @saved_routes.has_failed { @saved_bookmark.set(latest) }
}

// A tab that was frozen may have missed a save, and would put back that valley's older trip.
fn catch_up() {
  @saved_shelf.read_again()
  @saved_routes.read_again()
  @saved_bookmark.read_again()
}
