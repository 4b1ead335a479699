// A made valley's card in My valleys.
import json { Json }
import ./course { CourseId }

// Two tabs may give out one number at the same moment, so `first` is the id of the valley that
// first had this place. For a valley that an earlier version saved, the number is its line's.
pub data Place { number: Int, first: CourseId }
Place is Json

pub data Card { name: Text, place: Place }
pub Card is Json { is_saved = true }

// What storage has under a card's key. A deleted valley leaves the time there, so that a tab which
// slept while it was added and deleted can still tell.
pub type SavedCard = kept(Card) | deleted(time: Text) | unreadable(Text)

pub fn SavedCard.spelling(self) -> Text {
  match self {
    :kept(card) => json.encode(card)
    :deleted(time) => "deleted {time}"
    :unreadable(text) => text
  }
}

pub fn SavedCard.read(text: Str) -> SavedCard {
  claim (result is :deleted(_)) == text.starts_with("deleted ")
  claim result is :kept(_) or result.spelling() == text

  if text.strip_prefix("deleted ") is some(time) { return :deleted(time) }
  if json.try_decode<Card>(text) is some(card) { :kept(card) } else { :unreadable(text) }
}

test "a saved card is read back from its spelling" (card: Card, time: Text) {
  saved = each(SavedCard.kept(card), :deleted(time), :unreadable("null"))
  expect SavedCard.read(saved.spelling()) == saved
}
