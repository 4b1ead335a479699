// What the browser remembers between visits.
import json { Json }
import storage
import ./compass { Direction }
import ./levels { Level, levels }
import ./scores { Scores }

// Where the player left off. The moves are made again to get back there, so a saved game that has
// been tampered with can't break a rule.
pub data Bookmark { level: Text = "", route: List<Direction> = [] }
Bookmark is Json

live saved_scores = storage.slot("scores", Scores {})
live saved_bookmark = storage.slot("bookmark", Bookmark {}, shows_notice: false)

pub live bookmark = @saved_bookmark.value
pub live total_stars = levels.sum(level => stars(level))

pub fn best(level: Level) -> Int? { @saved_scores.value.bests.get(level.name) }

pub fn stars(level: Level) -> Int { best(level).map(moves => level.stars(moves)) else 0 }

pub fn record_score(level: Level, moves: Int) {
  @saved_scores.change(it => it.record(level.name, moves))
}

pub fn set_bookmark(level: Level, route: [Direction]) {
  @saved_bookmark.set(Bookmark { level: level.name, route })
}
