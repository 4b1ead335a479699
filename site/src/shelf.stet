// The made valleys that a player has kept, oldest first.
import ./card { Card, Place, SavedCard }
import ./course { drawing_for, id_for }
import ./design { title }
import ./drawing { Drawing }
import ./entries { Entries }

// A valley is known by its trimmed drawing, which includes its starting sun.
pub type Shelf { pub readonly cards: Map<Drawing, Card> = Map() }

pub fn Shelf.name_of(self, drawing: Drawing) -> Text? { @cards.get(drawing)?.name }

// My valleys, in the order of their places.
pub fn Shelf.listed(self) -> List<(Drawing, Card)> {
  claim is_permutation(result, @cards.map((drawing, card) => (drawing, card)))
  claim every later in 1..result.size { rank(result[later - 1].1) <= rank(result[later].1) }

  @cards.map((drawing, card) => (drawing, card)).sorted_by(pair => rank(pair.1))
}

fn rank(card: Card) -> (Int, Text) { (card.place.number, card.place.first) }

// Adds a valley at the end, or renames it if it's here already.
pub fn Shelf.keep(edit self, drawing: Drawing, name: Str, now: Moment) {
  spec before = old @cards
  claim @cards.get(drawing) is some(kept)
    and kept.name == title(name)
    and if before.get(drawing) is some(card) {
      kept.place == card.place
    } else {
      every _, other in before { other.place.number < kept.place.number }
    }

  claim every other: Drawing { other == drawing or @cards.get(other) == before.get(other) }

  place = @cards.get(drawing)?.place else {
    last = @cards.values().map(card => card.place.number).max() else 0
    Place { number: max(last + 1, now.ms()), first: id_for(drawing) }
  }

  @cards[drawing] = Card { name: title(name), place }
}

// Puts a drawing in a valley's place. If the drawing has a place already, it keeps that one.
pub fn Shelf.replace(edit self, former: Drawing, drawing: Drawing, name: Str) {
  spec before = old @cards
  claim if before.get(former) is some(card) {
    @cards.get(drawing) == Card { name: title(name), place: (before.get(drawing) else card).place }
      and (former == drawing or not @cards.has(former))
  } else {
    identical(self, old self)
  }

  claim every other: Drawing {
    other == former or other == drawing or @cards.get(other) == before.get(other)
  }

  // The list never grows, and the valleys that stay in it keep their places.
  claim @cards.size <= before.size
  claim every other, card in before {
    if @cards.get(other) is some(kept) { kept.place == card.place }
  }

  replaced = @cards.swap_remove(former) else return
  place = @cards.get(drawing)?.place else replaced.place
  @cards[drawing] = Card { name: title(name), place }
}

// A valley's own card has the last word. One that can't be read costs no other valley its place.
pub fn Shelf.read(saved: Entries, earlier_cards: Map<Drawing, Card>) -> Shelf {
  var cards = earlier_cards
  for key, text in saved {
    :card(id) = key else continue
    drawing = drawing_for(id) else continue
    match SavedCard.read(text) {
      :kept(card) => cards[drawing] = Card { ..card, name: title(card.name) }
      :deleted(_) | :unreadable(_) => _ = cards.swap_remove(drawing)
    }
  }

  Shelf { cards }
}
