// What's saved when there are several tabs.
import random
import test_tabs { BrowserTab, css }
import ./compass { Sun }
import ./deed_helpers { Deed, Model }
import ./drawing_helpers { link_a, link_b, link_d }
import ./levels { levels }
import ./list_helpers { cards, choose_valley, crossed, delete_valley, say_yes }
import ./maker_helpers { copy_open_valley, move_hut_north, open_maker, save_as, verdict }
import ./play_helpers { drive, figures, heading, open_game, open_link, open_still, reload }
import ./solver
import ./storage_helpers { all_saved, earlier_saves, notice }
import ./trip { Trip }
import ./window_helpers { desktop, phone }
import ./words

with test_tabs

test "a tab that met full storage saves its bests and its trip, beside another tab's best" {
  set_time_limit(180s)
  first = open_still()
  drive(first, "enees")
  first.set_storage_full(true)
  drive(first, "e")
  expect first.is_visible(notice)
  first.click("Dismiss")
  first.set_storage_full(false)
  second = open_still()
  choose_valley(second, 2)
  drive(second, "eenneenwn")
  second.close()
  choose_valley(first, 3)
  drive(first, "nnneesenen")
  choose_valley(first, 4)
  drive(first, "eee")
  for is_reloaded in [false, true] {
    if is_reloaded { reload(first) }
    expect heading(first) == "The Ferry" and figures(first) == "Moves 3, Par 7, Sun E 6 am"
    expect crossed(first) == [
      "1. Follow the Shade Best 6 · Par 6",
      "2. Stepping Stones Best 9 · Par 9",
      "3. Long Shadows Best 10 · Par 10",
    ]
  }
}

test "a tab that met full storage saves its valley, and brings back none that was deleted" {
  set_time_limit(180s)
  first = open_still()
  open_link(first, link_d)
  first.set_storage_full(true)
  open_link(first, link_a)
  expect first.is_visible(notice)
  first.set_storage_full(false)
  second = open_still()
  open_link(second, link_b)
  delete_valley(second, "D")
  drive(first, "e")
  expect not first.is_visible(notice)
  reload(first)
  expect heading(first) == "A" and figures(first) == "Moves 1, Par 8, Sun NE 3 am"
  for tab in [first, second] {
    expect cards(tab).sorted() == ["A Par 8 1 move under way", "B Par 6"]
  }
}

test "another tab's name for a valley takes the place of one that had no room" {
  set_time_limit(180s)
  first = open_still()
  open_link(first, link_a)
  first.set_storage_full(true)
  copy_open_valley(first)
  save_as(first, "Morning")
  expect heading(first) == "Morning" and first.is_visible(notice)
  first.set_storage_full(false)
  second = open_still()
  expect heading(second) == "A"
  copy_open_valley(second)
  save_as(second, "Evening")
  drive(first, "e")
  expect heading(first) == "Evening" and figures(first) == "Moves 1, Par 8, Sun NE 3 am"
  expect not first.is_visible(notice)
  reload(first)
  expect cards(first) == ["Evening Par 8 1 move under way"]
}

test "a Replace that had no room deletes the old version later, unless another tab renames it" {
  set_time_limit(180s)
  is_renamed = each(false, true)
  first = open_still()
  open_link(first, link_a)
  copy_open_valley(first)
  move_hut_north(first)
  first.set_storage_full(true)
  first.click("Replace")
  say_yes(first)
  expect figures(first) == "Moves 0, Par 7, Sun N Midnight" and first.is_visible(notice)
  first.set_storage_full(false)
  second = open_still()
  expect figures(second) == "Moves 0, Par 8, Sun N Midnight"
  drive(second, "ensneees")
  if is_renamed {
    copy_open_valley(second)
    save_as(second, "Kept")
  }

  drive(first, "e")
  expect not first.is_visible(notice)
  expect heading(second) == if is_renamed { "Kept" } else { "Follow the Shade" }
  var expected: List<Text> = ["A Par 7 1 move under way"]
  if is_renamed { expected.push("Kept Best 8 · Par 8") }
  expect cards(first).sorted() == expected
}

test "whatever two tabs do round a spell of full storage, the next move leaves all of it saved" {
  set_time_limit(300s)
  var dice = random.new(each(1..=5))
  (first, second) = (open_still(saved: earlier_saves()), open_still())
  var expected = Model.of_earlier_saves(), shown = Model.of_earlier_saves()
  first.set_storage_full(true)
  for _ in 0..4 {
    // A browser always has room for a deletion, which this fake of full storage may refuse.
    deed = expected.draw_deed(edit dice, can_delete: false)
    deed.perform(first)
    expected.apply(deed)
    if first.is_visible(notice) { first.click("Dismiss") }
  }

  first.set_storage_full(false)
  for _ in 0..3 {
    deed = shown.draw_deed(edit dice)
    deed.perform(second)
    shown.apply(deed)
    expected.apply(deed)
  }

  choose_valley(first, 1)
  drive(first, "e")
  expect cards(first).sorted() == expected.cards()
  reload(second)
  expect cards(second).sorted() == expected.cards()
}

// A browser tells a tab of another's writes a few milliseconds late. So two tabs that act at the
// same moment are like two browsers, whose writes are then put together.
test "whatever two tabs do at the same moment, both are saved" {
  set_time_limit(300s)
  var dice = random.new(each(1..=3))
  var saved = earlier_saves(), expected = Model.of_earlier_saves()
  tabs = ["one", "other"].map(browser => open_still(saved: saved, browser: browser))
  for _ in 0..4 {
    first = expected.draw_deed(edit dice)
    var second = expected.draw_deed(edit dice)

    // Of two trips in one valley, or a trip and its valley's deletion, only the later counts.
    while first.sun() == second.sun()
        and not (first is :add(_) or (first is :cross(_, _) and second is :cross(_, _))) {
      second = expected.draw_deed(edit dice)
    }

    before = copy saved
    for index, deed in [first, second] {
      deed.perform(tabs[index])
      expected.apply(deed)
      after = all_saved(tabs[index])
      saved.retain((key, _) => after.has(key) or not before.has(key))
      for key, text in after {
        if before.get(key) != text { saved[key] = text }
      }
    }

    for tab in tabs {
      for key in tab.stored_keys(:local) + saved.keys() { tab.store(:local, key, saved.get(key)) }
    }

    expect cards(tabs[0]).sorted() == expected.cards()
  }
}

// What another tab does while the question is up.
type Meddling = does(Deed) | renames(Sun)

// The list that Replace's question promises, if "north" is to be replaced by a draft called "New".
fn promised_by(question: Str, listed: [Text]) -> List<Text> {
  expect question.contains("Replace “north”?")
  if not question.contains("You already have the new version, as “south”.") {
    return listed.map(card => if card.starts_with("north ") { "New Par 1" } else { card })
  }

  listed.filter(card => not card.starts_with("north ")).map(card => card.replace("south ", "New "))
}

test "whatever another tab does meanwhile, a yes to Replace does what was asked, or says why not" {
  set_time_limit(400s)
  (has_twin, steps, is_still_true) = each<(Bool, List<Meddling>, Bool)>(
    (false, [:does(:add(:south))], false),
    (false, [:does(:add(:south)), :does(:delete(:south))], false),
    (false, [:renames(:north)], false),
    (false, [:does(:delete(:east)), :does(:add(:west)), :does(:cross(:north, 1))], true),
    (true, [:does(:delete(:south))], false),
    (true, [:does(:delete(:south)), :does(:add(:south))], false),
    (true, [:renames(:south)], false),
    (true, [:does(:cross(:south, 3)), :does(:begin(:south, 1)), :renames(:east)], true),
  )
  (tab, other) = (open_still(saved: earlier_saves()), open_still())
  if has_twin { Deed.add(:south).perform(other) }
  Deed.begin(:north, 1).perform(tab)
  open_maker(tab)
  tab.click("S")
  tab.type("Name", "New")
  expect verdict(tab) == "Par 1"
  tab.click("Replace")
  question = tab.texts(css("dialog")).join("")
  for step in steps {
    match step {
      :does(deed) => deed.perform(other)
      :renames(sun) => {
        open_maker(other)
        other.click(sun.initials)
        save_as(other, "Renamed")
      }
    }
  }

  before = cards(other)
  say_yes(tab)
  expect cards(other) == if is_still_true { promised_by(question, before) } else { before }
  expect tab.is_visible("Save and play") != is_still_true
  expect tab.has_text(css("body"), "Nothing was replaced.") != is_still_true
}

test "two tabs play their own games, and both scores are kept" {
  (first, second) = (open_game(), open_game())
  drive(first, "ene")
  choose_valley(second, 4)
  drive(second, "eeeene")
  drive(first, "ese")
  drive(second, "n")
  first.click("Valleys")
  expect first.texts(css(".total")) == ["6 of 36 stars"]
}

test "Z in a tab with nothing to undo doesn't erase the trip that another tab saved" {
  (idle, playing) = (open_game(), open_game())
  choose_valley(playing, 4)
  drive(playing, "eee")
  idle.press("z")
  playing.reload()
  expect figures(playing) == "Moves 3, Par 7, Sun E 6 am"
}

test "an action replaces another tab's bookmark exactly when it opens a valley or changes the trip" {
  set_time_limit(120s)
  theirs = "The Ford"
  tab = open_still(size: desktop)

  // A number chooses that valley, and the rest are keys.
  for step in "z r h e s 1 d d 1 h w d a h h z r r z d d s d h d 1 4 4".words() {
    tab.store(:local, "open", theirs)
    before = figures(tab)
    if step.to_int() is some(number) { choose_valley(tab, number) } else { tab.press(step) }
    is_idle = step.to_int() is none and figures(tab) == before
    expect (tab.stored(:local, "open") == theirs) == is_idle
  }
}

test "Next valley resumes another tab's trip, and a valley that was crossed opens afresh" {
  (first, second) = (open_game(), open_game())
  choose_valley(first, 2)
  drive(first, "ee")
  drive(second, "neeees")
  second.click("Next valley")
  expect figures(second) == "Moves 2, Par 9, Sun SE 9 am"
  choose_valley(second, 1)
  expect figures(second) == "Moves 0, Par 6, Sun E 6 am" and second.is_disabled("Undo")
  second.click("Valleys")
  expect second.texts(css("dialog small")).first() == "Best 6 · Par 6"
}

test "a tab that missed another's save doesn't put back that valley's older trip" {
  tab = open_game()
  drive(tab, "e")
  tab.store(:local, "trip/Follow the Shade", `["east","north"]`, is_heard: false)
  if each(true, false) { choose_valley(tab, 4) }
  choose_valley(tab, 1)
  expect figures(tab) == "Moves 2, Par 6, Sun S Noon"
}

// A tab, and the valley and the trip that it should be showing.
data Player { tab: BrowserTab, index: Int, trip: Trip }

test "whatever two tabs do, each valley opens on the trip that was last changed there" {
  set_time_limit(120s)
  var dice = random.new(each(1, 2, 3))
  var kept = levels.map(level => Trip(level.start())), latest = 0
  var players = List.filled_by(2, _ => {
    Player { tab: open_still(size: phone), index: 0, trip: kept[0] }
  })

  for _ in 0..80 {
    edit player = players[dice.below(2)]
    before = copy player.trip
    match dice.below(10) {
      0..=2 => {
        player.index = [0, 1, 3][dice.below(3)]
        choose_valley(player.tab, player.index + 1)
        latest = player.index
        if kept[latest].valley.is_home() { kept[latest] = Trip(kept[latest].start) }
        player.trip = kept[latest]
      }
      3 => {
        player.tab.reload()
        player.index = latest
        player.trip = kept[latest]
      }
      4 => {
        player.tab.press("r")
        player.trip = Trip(before.start)
      }
      // Following the hints takes some trips all the way to the hut.
      else => for _ in 0..=dice.below(4) {
        some(:go(way, _)) = solver.hint([player.trip.valley]) else break
        drive(player.tab, way.name[..1])
        expect player.trip.move(way)
      }
    }

    if player.trip != before {
      latest = player.index
      kept[latest] = player.trip
    }

    expect figures(player.tab)
      .starts_with("Moves {player.trip.route.size}, Par {levels[player.index].par},")
    expect player.tab.name_of(css("canvas")) == words.for_picture(player.trip.valley)
  }
}
