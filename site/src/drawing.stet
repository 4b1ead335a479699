// A valley as its maker draws it, which may lack a sled or a hut, and how it's spelled in a link.
import ./compass { Sun }
import ./grid { Square, side, square_count, squares }
import ./terrain { Terrain, Tile }
import ./valley { Valley }

pub table Mark | letter: u8 | tile: Tile | label: Str {
  snow         | 'o'        | :snow      | "Snow"
  bare         | 'x'        | :bare      | "Bare ground"
  water        | 'w'        | :water     | "Water"
  boulder      | 'b'        | :boulder   | "Boulder"
  crate        | 'c'        | :crate     | "Crate"
  spruce       | 't'        | :spruce    | "Spruce"
  hut          | 'h'        | :hut       | "Hut"
  sled         | 's'        | :snow      | "Sled"
}

pub fn Mark.is_single(self) -> Bool { self is :hut | :sled }

// Why a spelling isn't that of any drawing.
pub type Fault = no_sun | unknown_sun | unknown_letter | too_large | several(Mark)

pub data Drawing { marks: List<Mark>, sun: Sun } where marks.size == square_count

pub fn Drawing.snowfield() -> Drawing {
  Drawing { marks: List.filled(square_count, Mark.snow), sun: :east }
}

pub fn Drawing.of(valley: Valley) -> Drawing {
  marks = List.filled_by(square_count, index => {
    if Square.at(index) == valley.sled { Mark.sled } else { mark_for(valley.terrain.tiles[index]) }
  })

  Drawing { marks, sun: valley.sun }
}

fn mark_for(tile: Tile) -> Mark {
  Mark.all.first_where(mark => mark.tile == tile) else panic("every tile has a mark")
}

pub fn Drawing.at(self, square: Square) -> Mark {
  if square.is_on_grid() { @marks[square.index()] } else { :bare }
}

pub fn Drawing.terrain(self) -> Terrain { Terrain { tiles: @marks.map(mark => mark.tile) } }

// Where play would begin, if there's a sled.
pub fn Drawing.start(self) -> Valley? {
  claim (result is none) == not @marks.has(:sled)

  Valley(@terrain(), @sun, Square.at(try @marks.find(:sled)))
}

pub fn Drawing.paint(edit self, square: Square, mark: Mark) {
  require square.is_on_grid()
  claim @sun == old @sun and @marks[square.index()] == mark

  // Placing the sled or the hut moves it, and leaves snow behind. No other square changes.
  claim every index in 0..square_count {
    was = (old @marks)[index]
    index == square.index()
      or @marks[index] == if was == mark and mark is :sled | :hut { Mark.snow } else { was }
  }

  if mark.is_single() {
    @marks = @marks.map(it => if it == mark { Mark.snow } else { it })
  }

  @marks[square.index()] = mark
}

// Moves the drawing into the northwest corner. Drawings that differ only in their margins of bare
// ground are then equal.
pub fn Drawing.trimmed(self) -> Drawing {
  (first, _) = @corners()
  @shifted(-first.x, -first.y)
}

pub fn Drawing.centered(self) -> Drawing {
  (first, last) = @corners()
  @shifted((side - 1 - last.x - first.x).floor_div(2), (side - 1 - last.y - first.y).floor_div(2))
}

// The northwest and southeast corners of all that isn't bare.
fn Drawing.corners(self) -> (Square, Square) {
  drawn = squares.filter(square => @at(square) != :bare)
  (xs, ys) = (drawn.map(square => square.x), drawn.map(square => square.y))
  (
    Square { x: xs.min() else 0, y: ys.min() else 0 },
    Square { x: xs.max() else 0, y: ys.max() else 0 },
  )
}

fn Drawing.shifted(self, east: Int, south: Int) -> Drawing {
  marks = List.filled_by(square_count, index => {
    @at(Square { x: Square.at(index).x - east, y: Square.at(index).y - south })
  })

  Drawing { marks, sun: @sun }
}

// The letter that some rows give a square. Missing squares are bare.
spec fn letter_at(rows: [[u8]], index: Int) -> u8 {
  (x, y) = (index % side, index / side)
  if 0 <= y < rows.size and 0 <= x < rows[y].size { rows[y][x] } else { 'x' }
}

spec fn spells(rows: [u8], marks: [Mark]) -> Bool {
  every index in 0..marks.size { marks[index].letter == letter_at(rows.parts('-'), index) }
}

// The rows from north to south, joined by hyphens. It leaves out the bare ground that ends each.
pub fn Drawing.rows(self) -> Text {
  claim spells(result, @marks)

  last_row = (@marks.find_last_where(mark => mark != :bare) else 0) / side
  var text = @row(0)
  for y in 1..=last_row {
    invariant text.parts('-').size == y
    invariant every index in 0..y * side {
      @marks[index].letter == letter_at(text.parts('-'), index)
    }

    row = @row(y)
    text.push('-')
    text.add(row)
  }

  text
}

fn Drawing.row(self, y: Int) -> Text {
  require 0 <= y < side
  claim not result.bytes.has('-') and result.size <= side
  claim every x in 0..side {
    @marks[y * side + x].letter == if x < result.size { result[x] } else { 'x' }
  }

  marks = @marks[y * side..(y + 1) * side]
  var text = ""
  for x in 0..=(marks.find_last_where(mark => mark != :bare) else 0) { text.push(marks[x].letter) }

  text
}

// Reads what `rows` writes, with the sun's point.
pub fn Drawing.read(rows: Str, point: Str) -> Drawing {
  claim if succeeds { spells(rows, result.marks) and result.sun.point == point }
  claim if succeeds {
    result.marks.count_of(:sled) <= 1 and result.marks.count_of(:hut) <= 1
  }

  if point == "" { fail Fault.no_sun }
  sun = Sun.all.first_where(it => it.point == point) else fail Fault.unknown_sun
  lines = rows.split('-').list()
  if lines.size > side or lines.any(line => line.char_count() > side) { fail Fault.too_large }
  var marks = List<Mark>()
  for index in 0..square_count {
    invariant marks.size == index and spells(rows, marks)

    square = Square.at(index)
    letter = if lines.get(square.y) is some(line) { line.bytes.get(square.x) else 'x' } else { 'x' }
    marks.push(Mark.all.first_where(it => it.letter == letter) else fail Fault.unknown_letter)
  }

  if marks.count(mark => mark == :sled) > 1 { fail Fault.several(:sled) }
  if marks.count(mark => mark == :hut) > 1 { fail Fault.several(:hut) }
  Drawing { marks, sun }
}

// A drawing's spelling is never read as another drawing, and no two drawings are spelled alike.
pub proof fn spelling_names_one_drawing(drawing: Drawing, other: Drawing) {
  claim if Drawing.read(drawing.rows(), drawing.sun.point) returns found { found == drawing }
  claim if drawing.rows() == other.rows() and drawing.sun.point == other.sun.point {
    drawing == other
  }
}
