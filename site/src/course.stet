// A valley to play. The code calls it a course, since a `Valley` is one position in it. A course is
// a level, which is one of the twelve, or else one that a player made.
import ./drawing { Drawing }
import ./levels { levels }
import ./valley { Valley }
import ./verdict { Made }

pub const most_stars = 3

pub type LevelNumber = Int where 1 <= it <= levels.size

// A made valley's name isn't here, since renaming it leaves it the same valley.
pub type Course = level(LevelNumber) | made(Made)

pub fn Course.start(self) -> Valley {
  match self {
    :level(number) => levels[number - 1].start()
    :made(made) => made.start
  }
}

pub fn Course.par(self) -> Int {
  match self {
    :level(number) => levels[number - 1].par
    :made(made) => made.par
  }
}

// What storage knows a course by.
pub type CourseId = Text

pub fn Course.id(self) -> CourseId {
  match self {
    :level(number) => levels[number - 1].name
    :made(made) => id_for(made.drawing)
  }
}

pub fn id_for(drawn: Drawing) -> CourseId {
  // A made valley never shares a best or a trip with one of the twelve.
  claim every level in levels { level.name != result }

  "made/{drawn.sun.point}/{drawn.rows()}"
}

// Nor do two made valleys.
pub proof fn ids_differ(first: Drawing, second: Drawing) {
  claim first == second or id_for(first) != id_for(second)
}

// The trimmed drawing that has this id, if there is one.
pub fn drawing_for(id: CourseId) -> Drawing? {
  claim if result is some(drawn) { id_for(drawn) == id }

  (point, some(rows)) = (try id.strip_prefix("made/")).cut('/') else return none
  drawn = (Drawing.read(rows, point) catch _ { return none }).trimmed()
  if id_for(drawn) == id { drawn } else { none }
}

// Three stars for par, and two for arriving within one more turn of the sun.
pub fn Course.stars(self, moves: Int) -> Int {
  claim 1 <= result <= 3
  claim (result == 3) == (moves <= @par()) and (result == 1) == (moves - @par() > 8)

  if moves <= @par() { most_stars } else if moves <= @par() + 8 { 2 } else { 1 }
}

expect [6, 7, 14, 15].map(moves => Course.level(1).stars(moves)) == [3, 2, 2, 1]
