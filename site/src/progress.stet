// What the browser remembers between visits.
import json { Json }
import storage
import ./compass { Direction }
import ./levels { Level, levels }
import ./scores { Scores }
import ./session { Session }
import ./valley { played }

// Where the player left off. The moves are made again to get back there, so a saved game that has
// been tampered with can't break a rule.
pub data Bookmark { level: Text = "", route: List<Direction> = [] }
Bookmark is Json

fn Bookmark.new(session: Session) -> Bookmark {
  Bookmark { level: session.level().name, route: session.trip.route }
}

pub fn Bookmark.resume(self) -> Session? {
  claim if result is some(session) {
    levels[session.level_number - 1].name == @level
      and session.trip.has_followed(@route)
      and (played(session.trip.start, @route) is none or session.trip.route == @route)
  } else {
    every level in levels { level.name != @level }
  }

  index = try levels.find_where(level => level.name == @level)
  Session(index + 1, @route)
}

// A bookmark leads back to the valley and the trip that it was made from.
pub proof fn resumes_where_left(left: Session) {
  claim if Bookmark(left).resume() returns found {
    found is some(resumed)
      and resumed.level_number == left.level_number
      and resumed.trip == left.trip
  }
}

live saved_scores = storage.slot("scores", Scores())
live saved_bookmark = storage.slot("bookmark", Bookmark {})

pub live bookmark = @saved_bookmark.value
pub live total_stars = levels.sum(level => stars(level))

pub fn best(level: Level) -> Int? { @saved_scores.value.bests.get(level.name) }

pub fn stars(level: Level) -> Int { best(level).map(moves => level.stars(moves)) else 0 }

// Keeps the player's place, and at the hut, the score.
pub fn save(session: Session) {
  if session.trip.valley.is_home() { @saved_scores.change(it => it.record(session)) }
  @saved_bookmark.set(Bookmark(session))
}
