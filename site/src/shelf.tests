import json
import ./drawing_helpers { Sketch }
import ./earlier { Earlier, EarlierKey }
import ./entries { Key }

const noon = Moment.checked_from_ms(1_800_000_000_000) else panic("that's a time")

// Reads a list that an earlier version saved, with some cards beside it.
fn shelf_of(lines: Str, cards: [(Text, Text)] = []) -> Shelf {
  listed = Earlier.read(Map.of([EarlierKey.valleys], key => (key, Text(lines)))).cards
  Shelf.read(Map.of(cards, card => (Key.card(card.0), card.1)), listed)
}

// The shelf once this is saved under a drawing's key.
fn Shelf.saving(self, drawing: Drawing, card: SavedCard) -> Shelf {
  Shelf.read(Map.of([card], it => (Key.card(id_for(drawing)), it.spelling())), @cards)
}

fn Shelf.keep(edit self, drawing: Drawing, name: Str, now: Moment) {
  self = @saving(drawing, :kept(@card_for(drawing, name, now)))
}

fn Shelf.replace(edit self, former: Drawing, drawing: Drawing, name: Str) {
  card = @card_replacing(former, drawing, name) else return
  self = @saving(former, :deleted("1")).saving(drawing, :kept(card))
}

fn summary(shelf: Shelf) -> Text {
  shelf.listed().map(((drawing, card)) => "{drawing.sun.point} {card.name}").join(", ")
}

test "a shelf is read back as it was written, in order" (valleys: [(Sketch, Text); 3]) {
  var shelf = Shelf {}, order = Set<Drawing>()
  for (sketch, name) in valleys {
    shelf.keep(sketch.drawing().trimmed(), name, noon)
    order.add(sketch.drawing().trimmed())
  }

  cards = shelf.cards.map((drawing, card) => (id_for(drawing), json.encode(card)))
  found = shelf_of("", cards: cards.reversed())
  expect found == shelf and found.listed().map(pair => pair.0) == order.keys()
}

test "renaming and removing leave the other valleys in their order" {
  var shelf = shelf_of("valley=sh&sun=n&name=A\nvalley=sh&sun=w&name=B\nvalley=hs&sun=e", cards: [
    ("made/n/sh", "deleted 1"),
  ])
  shelf.keep(Drawing.read("sh", "w"), "C", noon)
  expect summary(shelf) == "w C, e Unnamed valley"
}

test "a line or a card that can't be read costs no other valley its place" {
  damaged = each("", "null", "valley=sqh&sun=n", "valley=sh")
  card = `{"name":"C","place":{"number":1,"first":""}}`
  shelf = shelf_of("valley=sh&sun=n&name=A\n{damaged}\nvalley=x-xhs&sun=n&name=B", cards: [
    ("made/e/sh", damaged),
    (damaged, card),
    ("made/s/xsh", card),
  ])
  expect summary(shelf) == "n A, n B"
  expect shelf.listed().map(pair => pair.0.rows()) == ["sh", "hs"]
}

test "a replacement takes its valley's place, unless it has its own or that valley has gone" {
  (former, latest, expected) = each(
    ("n", "w", "w New, e B, s C"),
    ("e", "w", "n A, w New, s C"),
    ("s", "w", "n A, e B, w New"),
    ("e", "e", "n A, e New, s C"),
    ("n", "s", "e B, s New"),
    ("s", "n", "n New, e B"),
    ("w", "w", "n A, e B, s C"),
    ("w", "e", "n A, e B, s C"),
    ("w", "se", "n A, e B, s C"),
  )
  var shelf = shelf_of("valley=sh&sun=n&name=A\nvalley=sh&sun=e&name=B\nvalley=sh&sun=s&name=C")
  shelf.replace(Drawing.read("sh", former), Drawing.read("sh", latest), " New ")
  expect summary(shelf) == expected
}

test "two valleys that were added at the same moment keep their order when one is replaced" {
  var cards = List<(Text, Text)>()
  for point in ["n", "e"] {
    var alone = Shelf {}
    alone.keep(Drawing.read("sh", point), "Old", noon)
    cards.push(("made/{point}/sh", json.encode(alone.listed()[0].1)))
  }

  var shelf = shelf_of("", cards: cards)
  shelf.replace(Drawing.read("sh", "e"), Drawing.read("sh", "w"), "New")
  expect summary(shelf) == "w New, n Old"
}
