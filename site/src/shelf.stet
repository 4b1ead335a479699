// The made valleys that a player has kept, oldest first.
import ./design { Design, title }
import ./drawing { Drawing }

// A valley is known by its trimmed drawing, which includes its starting sun.
pub type Shelf { pub readonly names: Map<Drawing, Text> = Map() }

// Adds a valley, or renames it if it's here already.
pub fn Shelf.keep(edit self, drawing: Drawing, name: Str) {
  claim @names.get(drawing) == title(name)
  claim every other: Drawing {
    other == drawing or @names.get(other) == (old @names).get(other)
  }

  @names[drawing] = title(name)
}

pub fn Shelf.remove(edit self, drawing: Drawing) {
  claim not @names.has(drawing)
  claim every other: Drawing {
    other == drawing or @names.get(other) == (old @names).get(other)
  }

  @names.retain((other, _) => other != drawing)
}

// Each valley has a line of its own, so one that can't be read costs no other its place.
pub fn Shelf.write(self) -> Text {
  @names.map((drawing, name) => Design { drawing, name }.query()).join("\n")
}

pub fn Shelf.read(text: Str) -> Shelf {
  var shelf = Shelf {}
  for line in text.lines() {
    found = Design.read(line) catch _ { continue }
    shelf.keep(found.drawing.trimmed(), found.name)
  }

  shelf
}
