// What earlier versions of the page saved. It's read where it lies, since a copy would need room,
// and it's written only to take out a valley that's deleted.
import json { Json }
import ./compass { Direction }
import ./course { CourseId, id_for }
import ./design { Design }
import ./drawing { Drawing }
import ./entries { Entries, Name }
import ./progress { Bookmark }
import ./scores { Scores, read_scores }

pub const names = [Name.valleys, :scores, :routes, :bookmark]

pub data Earlier { scores: Scores, routes: Routes, latest: CourseId }

pub fn Earlier.read(saved: Entries) -> Earlier {
  bookmark = json.try_decode<Bookmark>(saved.get(:named(:bookmark)) else "") else Bookmark {}
  Earlier {
    scores: read_scores(saved.get(:named(:scores)) else "") else Scores(),
    // The first version saved only the bookmark, so that has the last word on its valley.
    routes: read_routes(saved.get(:named(:routes)) else "").keeping(bookmark),
    latest: bookmark.course,
  }
}

// Takes a made valley out of a saved text.
pub fn without(name: Name, text: Str, drawing: Drawing) -> Text {
  match name {
    // A valley's place is its line's number, so the line stays, empty.
    :valleys => text.split('\n')
      .list()
      .map(line => if valley_on(line)?.drawing == drawing { "" } else { line })
      .join("\n")
    :scores => {
      found = read_scores(text) else return text
      var kept = copy found
      kept.forget(drawing)
      if kept == found { text } else { json.encode(kept) }
    }
    :routes | :bookmark => text.split('\n')
      .list()
      .filter(line => json.try_decode<Bookmark>(line)?.course != id_for(drawing))
      .join("\n")
    else => text
  }
}

// Reads a line of "valleys".
pub fn valley_on(line: Str) -> Design? {
  found = Design.read(line) catch _ { return none }
  Design { ..found, drawing: found.drawing.trimmed() }
}

// The latest route in each valley, under the course's id.
pub type Routes { by_course: Map<CourseId, List<Direction>> = Map() }

pub fn Routes.of(self, id: CourseId) -> List<Direction> { @by_course.get(id) else [] }

fn Routes.keeping(take self, mark: Bookmark) -> Routes {
  claim mark.course == "" or result.of(mark.course) == mark.route

  // No other valley gains a trip, or has its own changed.
  claim every other: Text {
    other == mark.course or result.of(other) == (old self).of(other)
  }

  if mark.course != "" { @by_course[mark.course] = mark.route }
  self
}

// Each valley has a line of its own, so one that can't be read costs no other its trip.
fn read_routes(text: Str) -> Routes {
  var found = Routes {}
  for line in text.lines() {
    if json.try_decode<Bookmark>(line) is some(mark) { found = found.keeping(mark) }
  }

  found
}
