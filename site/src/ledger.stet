// What a tab last saw in storage, and the changes that it's holding until there's room for them.
import ./card { SavedCard }
import ./course { CourseId, id_for }
import ./drawing { Drawing }
import ./earlier
import ./entries { Entries, Key, card_in }

// To clear a made valley is to remove its bests, its trip and all that the earlier form of saves
// has of it. Its card isn't touched.
pub type Change = put(Key, Text) | clear(Drawing)

// To delete one is to clear it, and then to mark its card as deleted.
pub fn deletion(drawing: Drawing, now: Moment) -> List<Change> {
  claim result.size == 2 and result[0] == :clear(drawing)
  claim result[1] is :put(key, text)
    and key == :card(id_for(drawing))
    and SavedCard.read(text) is :deleted(_)

  [:clear(drawing), :put(:card(id_for(drawing)), SavedCard.deleted("{now.ms()}").spelling())]
}

pub fn Change.key(self) -> Key {
  match self {
    :put(key, _) => key
    :clear(drawing) => :card(id_for(drawing))
  }
}

// What to write, in order. A key that has no text is removed.
pub fn Change.writes(self, saved: Entries) -> List<(Key, Text?)> {
  claim if self is :put(key, text) { result == [(key, some(text))] }

  // No other valley's card, best or trip is touched, in either form of saves.
  claim if self is :clear(drawing) {
    every (key, text) in result {
      if key is :earlier(shared) {
        saved.get(key) is some(before)
          and text is some(after)
          and earlier.loses_only(drawing, shared, before, after)
      } else {
        key.course() == id_for(drawing)
      }
    }
  }

  // All of its bests go, and its trip, and so does whatever the earlier form has of it.
  claim if self is :clear(drawing) {
    every key, text in saved {
      match key {
        :best(id, _) | :trip(id) => id != id_for(drawing) or result.has((key, none))
        :earlier(shared) => earlier.loses_only(drawing, shared, text, text)
          or any write in result { write.0 == key }
        else => true
      }
    }
  }

  match self {
    :put(key, text) => [(key, text)]
    :clear(drawing) => {
      var writes = List<(Key, Text?)>()
      id = id_for(drawing)
      for key, text in saved {
        if key is :earlier(name) {
          left = earlier.without(name, text, drawing)
          if left != text { writes.push((key, left)) }
        } else if key is not :card(_) and key.course() == id {
          writes.push((key, none))
        }
      }

      writes
    }
  }
}

fn write(edit saved: Entries, key: Key, text: Text?) {
  claim saved.get(key) == text
  claim every other: Key { other == key or saved.get(other) == (old saved).get(other) }

  if text is some(given) { saved[key] = given } else { _ = saved.swap_remove(key) }
}

// The changes are saved in the order that they were made, so a valley is saved before its trip.
pub type Ledger { pub readonly stored: Entries, pub readonly held: List<Change> = [] }

pub fn Ledger.new(take stored: Entries) -> Ledger { Ledger { stored } }

// What storage would hold if there were room.
pub fn Ledger.entries(self) -> Entries {
  claim if @held.is_empty() { result == @stored }

  var saved = @stored
  for change in @held {
    for (key, text) in change.writes(saved) { write(edit saved, key, text) }
  }

  saved
}

spec fn is_newly_deleted(id: CourseId, before: Entries, now: Entries) -> Bool {
  card_in(now, id) is some(:deleted(_)) and before.get(:card(id)) != now.get(:card(id))
}

// Takes in what other tabs have saved. That's later than anything that this tab holds.
pub fn Ledger.catch_up(edit self, take now: Entries) {
  spec before = old @stored
  claim @stored == old now

  // A change is given up only if another tab has saved that very thing, or deleted its valley.
  claim every change: Change {
    @held.has(change)
      == ((old @held).has(change)
        and @stored.get(change.key()) == before.get(change.key())
        and if change.key().course() is some(id) { not is_newly_deleted(id, before, @stored) })
  }

  @held = @held.filter(change => not is_overruled(change.key(), @stored, now))
  @stored = now
}

fn is_overruled(key: Key, before: Entries, now: Entries) -> Bool {
  if now.get(key) != before.get(key) { return true }
  id = key.course() else return false
  now.get(:card(id)) != before.get(:card(id)) and card_in(now, id) is some(:deleted(_))
}

pub fn Ledger.hold(edit self, change: Change) {
  claim @held.last() == change and @stored == old @stored
  claim every other in old @held { @held.has(other) or other.key() == change.key() }

  // Only the latest trip or draft matters, but other changes may be waiting behind a card.
  if change.key() is not :card(_) { @held.retain(other => other.key() != change.key()) }
  @held.push(change)
}

// Puts a valley's deletion ahead of all that's held, and gives up that valley's other changes.
pub fn Ledger.hold_deletion_first(edit self, drawing: Drawing, now: Moment) {
  claim @stored == old @stored
  claim every other in old @held { @held.has(other) or other.key().course() == id_for(drawing) }

  others = @held.filter(change => change.key().course() != id_for(drawing))
  @held = deletion(drawing, now) + others
}

// Notes a write that storage has taken.
pub fn Ledger.note_write(edit self, key: Key, text: Text?) { write(edit @stored, key, text) }

// Notes that storage has taken all of the first change.
pub fn Ledger.note_saved(edit self) { _ = @held.remove(0) }
