// The page's only way into storage.
//
// It doesn't use storage.slot, which stops hearing other tabs once a save has failed.
import storage
import ./course { id_for }
import ./drawing { Drawing }
import ./entries { Entries, Key }
import ./ledger { Change, Ledger, deletion }
import ./session { Session }
import ./solver { leads_home }

var book = Ledger(read_storage())
var is_dismissed = false

live other_tabs = storage.watch("", on.outside_change: catch_up())

// What's saved, with the changes that are waiting for room.
pub live saved = @book.entries()
pub live shows_notice = not @book.held.is_empty() and not @is_dismissed

fn read_storage() -> Entries {
  var found = Entries()
  for spelling in Storage.keys(:local) {
    key = Key.read(spelling) else continue
    if Storage.get(:local, spelling) is some(text) { found[key] = text }
  }

  found
}

// Reads all of storage again. A tab that was frozen may have missed a save.
pub fn catch_up() {
  found = read_storage()
  if found != @book.stored { @book.catch_up(found) }
}

// Reading all of storage at each move would be slow with many valleys.
pub fn catch_up_on(keys: [Key]) {
  is_behind = keys.any(key => Storage.get(:local, key.spelling()) != @book.stored.get(key))
  if is_behind or not @book.held.is_empty() { catch_up() }
}

pub fn put(key: Key, text: Str) {
  proved require key is not :best(_, _) | :earlier(_)

  catch_up_on([key])
  save([:put(key, text)])
}

// This is the only way to gain a score. It takes a whole session, so that no caller can name the
// wrong valley or miscount the moves.
pub fn record(session: Session) {
  proved require leads_home(session.course.start(), session.trip.route)
  claim before save(changes) {
    changes == [Change.put(:best(session.course.id(), session.trip.route.size), "")]
  }

  key = Key.best(session.course.id(), session.trip.route.size)
  catch_up_on([key])
  save([:put(key, "")])
}

pub fn clear(drawing: Drawing) {
  catch_up()
  save([:clear(drawing)])
}

// Deletes a valley once all that's held has been saved.
pub fn delete_in_turn(drawing: Drawing) {
  catch_up()
  save(deletion(drawing, Clock.now()))
}

// Deletes a valley ahead of all that's held. That makes room, so it needn't wait for any.
pub fn delete_at_once(drawing: Drawing) {
  catch_up()
  @book.hold_deletion_first(drawing, Clock.now())
  write_held()
  if @book.held.first()?.key() == Key.card(id_for(drawing)) { @is_dismissed = false }
}

pub fn try_again() {
  catch_up_on([])
  write_held()
}

pub fn dismiss_notice() { @is_dismissed = true }

fn save(changes: [Change]) {
  for change in changes {
    // The player is told once for each kind of thing that has to wait.
    if not @book.held.any(other => kind_of(other) == kind_of(change)) { @is_dismissed = false }
    @book.hold(change)
  }

  write_held()
}

// Which valley is open counts with its trip, since one move saves both.
type Kind = made_valley | best | trip | draft | sound

fn kind_of(change: Change) -> Kind {
  match change.key() {
    :card(_) | :earlier(_) => :made_valley
    :best(_, _) => :best
    :trip(_) | :named(:open) => :trip
    :named(:draft) => :draft
    :named(:sound) => :sound
  }
}

fn write_held() {
  while not @book.held.is_empty() {
    for (key, text) in @book.held[0].writes(@book.stored) {
      if not Storage.set(:local, key.spelling(), text) { return }
      @book.note_write(key, text)
    }

    @book.note_saved()
  }
}
