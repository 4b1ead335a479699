// What the browser remembers between visits.
//
// Each question here is answered from what this tab last saw in storage. So code that's about to
// act on an answer calls `vault.catch_up` first.
import json
import ./card { Card, SavedCard }
import ./compass { Direction }
import ./course { Course, CourseId, drawing_for, id_for }
import ./drawing { Drawing }
import ./earlier { Earlier, EarlierKey }
import ./entries { Entries, Key, card_in }
import ./levels { levels }
import ./replacement { Listing }
import ./scores { best_of }
import ./session { Session }
import ./shelf { Shelf }
import ./trip { Trip }
import ./valley { played }
import ./vault
import ./verdict { Made }

// Where the player left off. The moves are made again to get back there, so a saved game that has
// been tampered with can't break a rule.
pub data Bookmark { course: CourseId, route: List<Direction> }

fn Bookmark.new(session: Session) -> Bookmark {
  Bookmark { course: session.course.id(), route: session.trip.route }
}

// It can lead to one of the twelve, or to the made valley that it's given.
pub fn Bookmark.resume(self, made: Made?) -> Session? {
  claim if result is some(session) {
    session.course.id() == @course
      and session.trip.has_followed(@route)
      and (played(session.trip.start, @route) is none or session.trip.route == @route)
  } else {
    (every level in levels { level.name != @course })
      and if made is some(given) { Course.made(given).id() != @course }
  }

  if made is some(given) and Course.made(given).id() == @course {
    return Session(:made(given), @route)
  }

  index = try levels.find_where(level => level.name == @course)
  Session(:level(index + 1), @route)
}

// A bookmark leads back to the valley and the trip that it was made from.
pub proof fn resumes_where_left(left: Session, made: Made?) {
  require if left.course is :made(open) { made == open }
  claim if Bookmark(left).resume(made) returns found {
    found is some(resumed) and resumed.course == left.course and resumed.trip == left.trip
  }
}

// These two change less often than the rest of what's saved, and take longer to read.
live earlier_texts = Map.of(EarlierKey.all, key => (key, vault.saved.get(:earlier(key)) else ""))
live card_entries = only_cards(vault.saved)

live from_earlier = Earlier.read(@earlier_texts)
live last_opened = vault.saved.get(:named(:open)) else @from_earlier.latest

pub live shelf = Shelf.read(@card_entries, @from_earlier.cards)
pub live bookmark = Bookmark { course: @last_opened, route: saved_route(@last_opened) }
pub live total_stars = List.filled_by(levels.size, index => stars(:level(index + 1))).sum()

fn only_cards(saved: Entries) -> Entries {
  var found = Entries()
  for key, text in saved {
    if key is :card(_) { found[key] = text }
  }

  found
}

// The made valley where the player left off, if it was one.
pub fn bookmarked_drawing() -> Drawing? {
  drawing = try drawing_for(@last_opened)
  if @shelf.cards.has(drawing) { drawing } else { none }
}

pub fn listing_of(drawing: Drawing) -> Listing {
  Listing { name: @shelf.name_of(drawing), card: card_in(vault.saved, id_for(drawing)) }
}

// Adds a valley, or renames it if it's listed already.
pub fn keep(made: Made, name: Str) {
  claim before save_card(drawing, card) {
    drawing == made.drawing and Shelf.card_for(_, made.drawing, name, _) returned card
  }

  vault.catch_up()
  save_card(made.drawing, @shelf.card_for(made.drawing, name, Clock.now()))
}

// Puts a changed valley in the place of one that the caller has just seen listed.
pub fn replace_valley(former: Drawing, made: Made, name: Str) {
  proved require former != made.drawing

  // It saves the new version's card and then deletes the old version, and touches no other valley.
  claim before vault.clear(drawing) { drawing == made.drawing and save_card never called }
  claim before save_card(drawing, card) {
    drawing == made.drawing
      and Shelf.card_replacing(_, former, made.drawing, name) returned some(card)
  }

  claim before vault.delete_in_turn(drawing) { drawing == former and save_card called }
  claim after save_card(_, _) returned _ { vault.delete_in_turn called }

  card = @shelf.card_replacing(former, made.drawing, name) else panic("the former valley has gone")

  // Storage takes these three in order, and each waits while the one before it has no room. A
  // valley whose card was lost may have left a best or a trip, which have to go before it's listed.
  if not @shelf.cards.has(made.drawing) { vault.clear(made.drawing) }
  save_card(made.drawing, card)

  // This comes last, so that the old version stays saved until the new one is.
  vault.delete_in_turn(former)
}

fn save_card(drawing: Drawing, card: Card) {
  claim before vault.put(key, text) {
    key == Key.card(id_for(drawing)) and text == SavedCard.kept(card).spelling()
  }

  if @shelf.cards.get(drawing) != card {
    vault.put(:card(id_for(drawing)), SavedCard.kept(card).spelling())
  }
}

pub fn is_deleted(course: Course) -> Bool {
  course is :made(made) and not @shelf.cards.has(made.drawing)
}

pub fn saved_route(id: CourseId) -> List<Direction> {
  text = vault.saved.get(:trip(id)) else return @from_earlier.routes.of(id)
  json.try_decode<List<Direction>>(text) else []
}

pub fn moves_under_way(course: Course) -> Int {
  Trip.unfinished(course.start(), saved_route(course.id())).route.size
}

pub fn best(course: Course) -> Int? { best_of(course, vault.saved, @from_earlier.scores) }

pub fn stars(course: Course) -> Int { best(course).map(moves => course.stars(moves)) else 0 }

// Keeps the player's place, the open valley's trip, and at the hut, the score. It writes only
// what's new, since any write overrules a change that another tab is holding.
pub fn save(session: Session) {
  mark = Bookmark(session)
  vault.catch_up_on([:card(mark.course), :trip(mark.course), :named(:open)])
  vault.try_again()

  // A tab that missed a deletion would bring back that valley's best and its trip.
  if is_deleted(session.course) { return }

  moves = mark.route.size
  if session.trip.valley.is_home()
      and not (best(session.course) is some(least) and least <= moves) {
    vault.record(session)
  }

  if saved_route(mark.course) != mark.route {
    vault.put(:trip(mark.course), json.encode(mark.route))
  }

  if @last_opened != mark.course { vault.put(:named(:open), mark.course) }
}
