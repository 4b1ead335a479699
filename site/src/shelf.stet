// The made valleys that a player has kept, oldest first.
import ./design { Design, title }
import ./drawing { Drawing }

// A valley is known by its trimmed drawing, which includes its starting sun.
pub type Shelf { pub readonly names: Map<Drawing, Text> = Map() }

// Adds a valley, or renames it if it's here already.
pub fn Shelf.keep(edit self, drawing: Drawing, name: Str) {
  claim @names.get(drawing) == title(name)
  claim every other: Drawing {
    other == drawing or @names.get(other) == (old @names).get(other)
  }

  @names[drawing] = title(name)
}

pub fn Shelf.remove(edit self, drawing: Drawing) {
  claim not @names.has(drawing)
  claim every other: Drawing {
    other == drawing or @names.get(other) == (old @names).get(other)
  }

  @names.retain((other, _) => other != drawing)
}

// Puts a drawing in a valley's place. If the drawing has a place already, it keeps that one.
pub fn Shelf.replace(edit self, former: Drawing, drawing: Drawing, name: Str) {
  spec before = old @names
  claim if before.has(former) {
    @names.get(drawing) == title(name) and (former == drawing or not @names.has(former))
  } else {
    identical(self, old self)
  }

  claim every other: Drawing {
    other == former or other == drawing or @names.get(other) == before.get(other)
  }

  claim before.has(drawing) or @names.position(drawing) == before.position(former)

  // The list never grows, and the valleys that stay in it never change their order.
  claim @names.size <= before.size
  claim every later in 0..@names.size {
    every earlier in 0..later {
      if before.position(@names.key_at(earlier)) is some(first)
          and before.position(@names.key_at(later)) is some(second) {
        first < second
      }
    }
  }

  if not @names.has(former) { return }
  if not @names.has(drawing) {
    @names = with_new_key(@names, former, drawing)
  } else if former != drawing {
    @remove(former)
  }

  @keep(drawing, name)
}

fn with_new_key(
  names: Map<Drawing, Text>,
  former: Drawing,
  drawing: Drawing,
) -> Map<Drawing, Text> {
  proved require not names.has(drawing)

  var changed = Map<Drawing, Text>()
  for at in 0..names.size {
    invariant changed.size == at
    invariant every i in 0..at {
      changed.key_at(i) == (if names.key_at(i) == former { drawing } else { names.key_at(i) })
        and changed.value_at(i) == names.value_at(i)
    }

    other = names.key_at(at)
    changed[if other == former { drawing } else { other }] = names.value_at(at)
  }

  changed
}

// Each valley has a line of its own, so one that can't be read costs no other its place.
pub fn Shelf.write(self) -> Text {
  @names.map((drawing, name) => Design { drawing, name }.query()).join("\n")
}

pub fn Shelf.read(text: Str) -> Shelf {
  var shelf = Shelf {}
  for line in text.lines() {
    found = Design.read(line) catch _ { continue }
    shelf.keep(found.drawing.trimmed(), found.name)
  }

  shelf
}
