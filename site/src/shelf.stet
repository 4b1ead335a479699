// The made valleys that a player has kept, oldest first.
import ./card { Card, Place, SavedCard }
import ./course { drawing_for, id_for }
import ./design { title }
import ./drawing { Drawing }
import ./entries { Entries, Key }

// A valley is known by its trimmed drawing, which includes its starting sun.
pub type Shelf { pub readonly cards: Map<Drawing, Card> = Map() }

pub fn Shelf.name_of(self, drawing: Drawing) -> Text? { @cards.get(drawing)?.name }

// My valleys, in the order of their places.
pub fn Shelf.listed(self) -> List<(Drawing, Card)> {
  claim is_permutation(result, @cards.map((drawing, card) => (drawing, card)))
  claim every later in 1..result.size { rank(result[later - 1].1) <= rank(result[later].1) }

  @cards.map((drawing, card) => (drawing, card)).sorted_by(pair => rank(pair.1))
}

fn rank(card: Card) -> (Int, Text) { (card.place.number, card.place.first) }

// The card that adds a valley at the end, or renames it if it's here already.
pub fn Shelf.card_for(self, drawing: Drawing, name: Str, now: Moment) -> Card {
  claim result.name == title(name)
  claim if @cards.get(drawing) is some(card) {
    result.place == card.place
  } else {
    every _, other in @cards { other.place.number < result.place.number }
  }

  place = @cards.get(drawing)?.place else {
    last = @cards.values().map(card => card.place.number).max() else 0
    Place { number: max(last + 1, now.ms()), first: id_for(drawing) }
  }

  Card { name: title(name), place }
}

// The card that puts a drawing in a valley's place, or none if that valley has gone.
pub fn Shelf.card_replacing(self, former: Drawing, drawing: Drawing, name: Str) -> Card? {
  claim result == @cards.get(former)
    .map(card => Card { name: title(name), place: (@cards.get(drawing) else card).place })

  // Once it's saved and the former valley is deleted, the list is no longer, and the valleys that
  // stay in it have kept their places.
  claim if result is some(card) {
    after = SpecMap.of(@cards).without(former).with_entry(drawing, card)
    after.size() <= @cards.size and every other, before in @cards {
      if after.get(other) is some(kept) { kept.place == before.place }
    }
  }

  former_place = (try @cards.get(former)).place
  Card { name: title(name), place: @cards.get(drawing)?.place else former_place }
}

// A valley's own card has the last word. One that can't be read costs no other valley its place.
pub fn Shelf.read(saved: Entries, earlier_cards: Map<Drawing, Card>) -> Shelf {
  // So saving or deleting one valley's card changes no other's drawing, name or place.
  claim every drawing: Drawing {
    result.cards.get(drawing)
      == listed_card(drawing, saved.get(:card(id_for(drawing))), earlier_cards.get(drawing))
  }

  var cards = earlier_cards
  for key, text in saved {
    invariant every drawing: Drawing {
      own = Key.card(id_for(drawing))
      cards.get(drawing)
        == if _rest.has(own) {
          earlier_cards.get(drawing)
        } else {
          listed_card(drawing, saved.get(own), earlier_cards.get(drawing))
        }
    }

    :card(id) = key else continue
    drawing = drawing_for(id) else continue
    match SavedCard.read(text) {
      :kept(card) => cards[drawing] = Card { ..card, name: title(card.name) }
      :deleted(_) | :unreadable(_) => _ = cards.swap_remove(drawing)
    }
  }

  Shelf { cards }
}

// A valley's card, from the text under its own key and what the earlier form of saves has of it.
spec fn listed_card(drawing: Drawing, own: Text?, earlier_card: Card?) -> Card? {
  text = own else return earlier_card
  if drawing_for(id_for(drawing)) != drawing { return earlier_card }
  :kept(card) = SavedCard.read(text) else return none
  Card { name: title(card.name), place: card.place }
}
