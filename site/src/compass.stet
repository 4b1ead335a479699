// The eight points that the sun visits, and the four ways that a sled can go.
// On the map, x grows toward the east and y toward the south.
import json { Json }

// `point` is how a link spells it.
pub table Sun | dx: Int | dy: Int | initials: Str | point: Str | time: Str {
  north       | 0       | -1      | "N"           | "n"        | "Midnight"
  northeast   | 1       | -1      | "NE"          | "ne"       | "3 am"
  east        | 1       | 0       | "E"           | "e"        | "6 am"
  southeast   | 1       | 1       | "SE"          | "se"       | "9 am"
  south       | 0       | 1       | "S"           | "s"        | "Noon"
  southwest   | -1      | 1       | "SW"          | "sw"       | "3 pm"
  west        | -1      | 0       | "W"           | "w"        | "6 pm"
  northwest   | -1      | -1      | "NW"          | "nw"       | "9 pm"
}

pub table Direction | dx: Int | dy: Int {
  north             | 0       | -1
  east              | 1       | 0
  south             | 0       | 1
  west              | -1      | 0
}

Direction is Json

// Where the sun stands after this many moves. A negative number looks back.
pub fn Sun.after(self, moves: Int) -> Sun {
  claim Int(result) == (Int(self) + moves).floor_mod(8)

  Sun.all[(Int(self) + moves.floor_mod(8)) % 8]
}

// How many moves the sun takes to reach another point.
pub fn Sun.moves_until(self, other: Sun) -> Int {
  claim 0 <= result < 8 and @after(result) == other

  (Int(other) - Int(self)).floor_mod(8)
}

// The sun is back at its starting point after every eighth move, and at no other time.
pub proof fn returns_every_eight_moves(sun: Sun, moves: Size) {
  claim (sun.after(moves) == sun) == (moves % 8 == 0)
}

// Each move turns the sun an eighth of a circle clockwise, which pins down the table's offsets.
claim Sun.north.dx == 0 and Sun.north.dy == -1

claim every sun: Sun {
  sun.after(1).dx == (sun.dx - sun.dy).clamp(-1, 1)
    and sun.after(1).dy == (sun.dx + sun.dy).clamp(-1, 1)
}

// The sled's four ways point where the sun does at midnight, 6 am, noon and 6 pm.
claim every way: Direction {
  sun = Sun.north.after(2 * Int(way))
  way.name == sun.name and way.dx == sun.dx and way.dy == sun.dy
}

expect Sun.northwest.after(1) == :north
expect Sun.north.after(-1) == :northwest
expect Sun.west.moves_until(:east) == 4
