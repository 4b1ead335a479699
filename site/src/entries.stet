// The keys that the page has in storage.
//
// A browser has no lock for storage, so of two tabs that write one key at the same moment, one
// loses. So no two valleys share a key, and nor do two bests.
import ./card { SavedCard }
import ./course { CourseId }
import ./earlier { EarlierKey }

pub type Name = open | draft | sound

pub type Key =
  | card(id: CourseId)
  | best(id: CourseId, moves: Int)
  | trip(id: CourseId)
  | named(Name)
  | earlier(EarlierKey)

pub type Entries = Map<Key, Text>

pub fn card_in(saved: Entries, id: CourseId) -> SavedCard? {
  SavedCard.read(try saved.get(:card(id)))
}

pub fn Key.course(self) -> CourseId? {
  match self {
    :card(id) | :best(id, _) | :trip(id) => id
    :named(_) | :earlier(_) => none
  }
}

pub fn Key.spelling(self) -> Text {
  match self {
    :card(id) => "card/{id}"
    :best(id, moves) => "best/{moves}/{id}"
    :trip(id) => "trip/{id}"
    :named(name) => name.name
    :earlier(key) => key.name
  }
}

// Gives none for a key that isn't the page's.
pub fn Key.read(text: Str) -> Key? {
  claim if result is some(key) { key.spelling() == text }

  if Name.from_name(text) is some(name) { return :named(name) }
  if EarlierKey.from_name(text) is some(key) { return :earlier(key) }
  (kind, some(rest)) = text.cut('/') else return none
  if kind == "card" { return :card(rest) }
  if kind == "trip" { return :trip(rest) }
  (count, some(id)) = rest.cut('/') else return none
  best = Key.best(id, try count.to_int())
  if best.spelling() == text { best } else { none }
}

// So no two keys are spelled alike.
pub proof fn key_reads_back(key: Key) { claim Key.read(key.spelling()) == key }

test "a key is read back from its spelling" (key: Key) { expect Key.read(key.spelling()) == key }

test "other keys are left alone" {
  expect Key.read(each("", "filler", "scores.unread", "best/six/A", "best/06/A", "x/6/A")) is none
}
