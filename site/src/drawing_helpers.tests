import ./compass { Sun }
import ./drawing { Drawing, Mark }
import ./grid { Square, square_count }

// The first valley's drawing, and one that fills the grid and has too many positions to search.
pub const small = "xtoo-ooooo-soboh-ooooo-xtoo"

pub const big =
  "hoocsoooo-wwooooooo-ootootooo-ocoooooco-ooootoooo-otoooooto-ooococooo-ooootoooo-ooooooooo"

// Its snow is firm under every sun, so each sun makes it another valley with a par of 1.
pub const grove = "ttttt-tosht-ttttt"

// Links to three made valleys, whose pars are 8, 6 and 1.
pub const link_a = "valley={small}&sun=n&name=A"
pub const link_b = "valley={small}&sun=se&name=B"
pub const link_d = "valley=sh&sun=n&name=D"

// What a generated drawing is made from. It has bare margins of any width, and one sled and one
// hut, unless they fall on the same square.
pub data Sketch { ground: [u8; 81], edges: [u8; 4], sled: u8, hut: u8, sun: Sun }

pub fn Sketch.drawing(self) -> Drawing {
  (west, north) = (Int(@edges[0] % 9), Int(@edges[1] % 9))
  (width, height) = (1 + Int(@edges[2]) % (9 - west), 1 + Int(@edges[3]) % (9 - north))
  var marks = List.filled(square_count, Mark.bare)
  inside = List.filled_by(
    width * height,
    n => Square { x: west + n % width, y: north + n / width }.index(),
  )
  for index in inside {
    kind = @ground[index] % 9
    marks[index] = if kind < 6 { Mark.all[kind] } else { :snow }
  }

  marks[inside[Int(@hut) % inside.size]] = :hut
  marks[inside[Int(@sled) % inside.size]] = :sled
  Drawing { marks, sun: @sun }
}
