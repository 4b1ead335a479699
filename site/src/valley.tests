import ./chart

fn valley_of(text: Str, sun: Sun) -> Valley { chart.read(text, sun) else panic("a faulty chart") }

fn drive(edit valley: Valley, route: [Direction]) {
  for direction in route { expect valley.move(direction) }
}

const ring = "S..\n.o.\n...  H"

test "snow thaws in one turn of sun, is slush after two, and freezes when the shade is back" {
  var valley = valley_of(ring, :south), seen = List<Snow>()
  lap: List<Direction> = [:east, :east, :south, :south, :west, :west, :north, :north]
  for direction in lap {
    expect valley.move(direction)
    seen.push(valley.snow_at(Square { x: 1, y: 0 }))
  }

  expect seen == [:thawing, :slush, :slush, :slush, :slush, :slush, :slush, :frozen]
  expect valley == valley_of(ring, :south)
}

test "the sled may enter thawing snow, though it's slush by the end of the move" {
  var valley = valley_of(ring, :southwest)
  expect valley.move(:east)
  expect valley.snow_at(valley.sled) == :slush
}

test "the sled may not enter slush, though it would be shaded by the end of the move" {
  valley = valley_of(ring, :southeast)
  expect valley.forecast(1).is_firm(Square { x: 1, y: 0 })
  expect valley.refusal(:east) == :slush
}

test "a crate firms the snow under it, so the sled can follow it over slush" (sun: Sun) {
  var valley = valley_of("S#...~H", sun)
  drive(edit valley, [:east, :east, :east])
  expect valley.terrain == valley_of("...S#~H", sun).terrain
  expect valley.sled == Square { x: 3, y: 0 }
}

test "a crate goes only onto open snow" (sun: Sun) {
  text = each("S##.H", "S#o.H", "S#T.H", "S#~.H", "S# .H", "S#H", "H......S#")
  expect valley_of(text, sun).refusal(:east) == :stuck_crate
}

test "shade doesn't make water, bare ground or a boulder fit for a sled" {
  expect valley_of("S~TH", :east).refusal(:east) == :obstacle(:water)
  expect valley_of("S TH", :east).refusal(:east) == :obstacle(:bare)
  expect valley_of("SoTH", :east).refusal(:east) == :obstacle(:boulder)
  expect valley_of("SoTH", :east).is_stranded()
}

test "the journey ends at the hut" (sun: Sun) {
  var valley = valley_of("SH.", sun)
  expect valley.move(:east)
  expect valley.is_home() and not valley.is_stranded()
  expect valley.refusal(:east) == :already_home
  expect valley.forecast(3).is_home()
}
