// A valley to play, which is one of the twelve or one that a player made.
import ./drawing { Drawing }
import ./levels { levels }
import ./valley { Valley }
import ./verdict { Made }

pub const most_stars = 3

pub type LevelNumber = Int where 1 <= it <= levels.size

// A made valley's name isn't here, since renaming it leaves it the same valley.
pub type Course = level(LevelNumber) | made(Made)

pub fn Course.start(self) -> Valley {
  match self {
    :level(number) => levels[number - 1].start()
    :made(made) => made.start
  }
}

pub fn Course.par(self) -> Int {
  match self {
    :level(number) => levels[number - 1].par
    :made(made) => made.par
  }
}

// What its best and its trip are saved under.
pub fn Course.key(self) -> Text {
  match self {
    :level(number) => levels[number - 1].name
    :made(made) => key_for(made.drawing)
  }
}

pub fn key_for(drawn: Drawing) -> Text {
  // A made valley never shares a best or a trip with one of the twelve.
  claim every level in levels { level.name != result }

  "made/{drawn.sun.point}/{drawn.rows()}"
}

// Nor do two made valleys.
pub proof fn keys_differ(first: Drawing, second: Drawing) {
  claim first == second or key_for(first) != key_for(second)
}

// The trimmed drawing that has this key, if there is one.
pub fn drawing_for(key: Str) -> Drawing? {
  claim if result is some(drawn) { key_for(drawn) == key }

  (point, some(rows)) = (try key.strip_prefix("made/")).cut('/') else return none
  drawn = (Drawing.read(rows, point) catch _ { return none }).trimmed()
  if key_for(drawn) == key { drawn } else { none }
}

// Three stars for par, and two for arriving within one more turn of the sun.
pub fn Course.stars(self, moves: Int) -> Int {
  claim 1 <= result <= 3
  claim (result == 3) == (moves <= @par()) and (result == 1) == (moves - @par() > 8)

  if moves <= @par() { most_stars } else if moves <= @par() + 8 { 2 } else { 1 }
}

expect [6, 7, 14, 15].map(moves => Course.level(1).stars(moves)) == [3, 2, 2, 1]
