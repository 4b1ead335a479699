// What the browser remembers between visits.
import json { Json }
import storage
import ./compass { Direction }
import ./levels { Level, levels }
import ./scores { Scores, read_scores }
import ./session { Session }
import ./trip { Trip }
import ./valley { played }

// Where the player left off. The moves are made again to get back there, so a saved game that has
// been tampered with can't break a rule.
pub data Bookmark { level: Text = "", route: List<Direction> = [] }
Bookmark is Json

fn Bookmark.new(session: Session) -> Bookmark {
  Bookmark { level: session.level().name, route: session.trip.route }
}

pub fn Bookmark.resume(self) -> Session? {
  claim if result is some(session) {
    levels[session.level_number - 1].name == @level
      and session.trip.has_followed(@route)
      and (played(session.trip.start, @route) is none or session.trip.route == @route)
  } else {
    every level in levels { level.name != @level }
  }

  index = try levels.find_where(level => level.name == @level)
  Session(index + 1, @route)
}

// A bookmark leads back to the valley and the trip that it was made from.
pub proof fn resumes_where_left(left: Session) {
  claim if Bookmark(left).resume() returns found {
    found is some(resumed)
      and resumed.level_number == left.level_number
      and resumed.trip == left.trip
  }
}

// The latest route in each valley, under the valley's name.
type Routes { by_level: Map<Text, List<Direction>> = Map() }
Routes is Json

fn Routes.of(self, level: Str) -> List<Direction> { @by_level.get(level) else [] }

fn Routes.keeping(take self, mark: Bookmark) -> Routes {
  claim mark.level == "" or result.of(mark.level) == mark.route

  // No other valley gains a trip, or has its own changed.
  claim every other: Text {
    other == mark.level or result.of(other) == (old self).of(other)
  }

  if mark.level != "" { @by_level[mark.level] = mark.route }
  self
}

// Each valley has a line of its own, so one that can't be read costs no other its trip.
fn write_routes(saved: Routes) -> Text {
  saved.by_level.map((level, route) => json.encode(Bookmark { level, route })).join("\n")
}

fn read_routes(text: Str) -> Routes? {
  var found = Routes {}
  for line in text.lines() {
    if json.try_decode<Bookmark>(line) is some(mark) { found = found.keeping(mark) }
  }

  found
}

live saved_scores = storage.slot("scores", Scores(), from_text: read_scores)
live saved_bookmark = storage.slot("bookmark", Bookmark {})
live saved_routes = storage.slot("routes", Routes {}, from_text: read_routes, to_text: write_routes)

pub live bookmark = @saved_bookmark.value
pub live total_stars = levels.sum(level => stars(level))

// An earlier version of the page saves only the bookmark, so that has the last word on its valley.
live routes = @saved_routes.value.keeping(@bookmark)

pub fn route(level: Level) -> List<Direction> {
  catch_up()
  @routes.of(level.name)
}

pub fn moves_under_way(level: Level) -> Int {
  Trip.unfinished(level.start(), @routes.of(level.name)).route.size
}

pub fn best(level: Level) -> Int? { @saved_scores.value.best(level) }

pub fn stars(level: Level) -> Int { best(level).map(moves => level.stars(moves)) else 0 }

// Keeps the player's place, the open valley's trip, and at the hut, the score.
pub fn save(session: Session) {
  if session.trip.valley.is_home() { @saved_scores.change(it => it.record(session)) }
  catch_up()
  (replaced, latest) = (@bookmark, Bookmark(session))
  @saved_routes.change(it => it = it.keeping(replaced).keeping(latest))

  // If there was no room for that, the bookmark may be the only copy of another valley's trip.
  if replaced.level == latest.level or not @saved_routes.has_failed { @saved_bookmark.set(latest) }
}

// A tab that was frozen may have missed a save, and would put back that valley's older trip.
fn catch_up() {
  @saved_routes.read_again()
  @saved_bookmark.read_again()
}
