import random
import test_tabs { BrowserTab, css, wait }
import ./canvas_helpers { seven_wide }
import ./drawing_helpers { grove }
import ./list_helpers { cards, choose_valley, crossed, delete_valley }
import ./play_helpers {
  drive, figures, first_route, heading, open_game, open_link, open_still, reload, report,
}
import ./solver
import ./storage_helpers { all_saved, earlier_saves, fill_storage, notice, saved_keys }
import ./trip { Trip }
import ./window_helpers { desktop, phone }
import ./words

with test_tabs

fn arrival(tab: BrowserTab) -> List<Text> {
  [tab.name_of(css(".arrival .stars"))] + tab.texts(css(".arrival h2, .arrival p"))
}

test "arriving in par earns three stars, and Enter goes on to the next valley" {
  tab = open_game()
  drive(tab, first_route + "w")
  expect arrival(tab) == ["3 of 3 stars", "Home in 6 moves", "There's no shorter way."]
  tab.press("enter")
  expect tab.is_visible("Stepping Stones") and tab.is_disabled("Undo")
  expect figures(tab) == "Moves 0, Par 9, Sun NE 3 am"
}

test "a longer trip earns fewer stars, and doesn't spoil the best" {
  tab = open_game()
  drive(tab, first_route)
  tab.click("Play again")
  drive(tab, "eneesswwnneese")
  expect arrival(tab)
    == ["2 of 3 stars", "Home in 14 moves", "There's a way that's 8 moves shorter."]
  expect tab.count(css(".arrival .earned")) == 2
  tab.reload()
  tab.click("Valleys")
  expect tab.count(css("dialog .earned")) == 3
  expect tab.texts(css("dialog small"))[..2] == ["Best 6 · Par 6", "Par 9"]
  expect tab.texts(css(".total")) == ["3 of 36 stars"]
}

test "a pushed crate takes its shade along, and is still there after a reload" {
  tab = open_game()
  choose_valley(tab, 4)
  drive(tab, "eeee")
  if each(false, true) { tab.reload() }
  wait(2s)
  expect figures(tab) == "Moves 4, Par 7, Sun SE 9 am"
  seven_wide.expect_ground(tab, [
    "  ~.F", " ~.FtH", "....F..", "..ttS#.", "......~", " ...~~", "  .~~",
  ])
  lid = seven_wide.color(tab, 5.07, 2.45)
  expect (lid.r, lid.g, lid.b) == (255, 212, 136)
  drive(tab, "ee")
  expect report(tab) == "Stranded! The sled has nowhere to go, so undo a move."
  for _ in 0..2 { tab.click("Undo") }
  expect figures(tab) == "Moves 3, Par 7, Sun E 6 am"
}

test "keys don't steer behind a dialog, and choosing the open valley keeps its moves" {
  tab = open_game()
  drive(tab, "e")
  tab.click("Valleys")
  drive(tab, "n")
  tab.press("enter")
  expect tab.count(css("dialog")) == 0 and figures(tab) == "Moves 1, Par 6, Sun SE 9 am"
}

test "two tabs play their own games, and both scores are kept" {
  (first, second) = (open_game(), open_game())
  drive(first, "ene")
  choose_valley(second, 4)
  drive(second, "eeeene")
  drive(first, "ese")
  drive(second, "n")
  first.click("Valleys")
  expect first.texts(css(".total")) == ["6 of 36 stars"]
}

test "a saved game is followed only as far as it keeps the rules" {
  (saved, expected) = each(
    (`{"level":"Follow the Shade","route":["east","east","north"]}`, "Moves 1, Par 6, Sun SE 9 am"),
    (`{"level":"Atlantis","route":["east"]}`, "Moves 0, Par 6, Sun E 6 am"),
    ("nonsense", "Moves 0, Par 6, Sun E 6 am"),
  )
  tab = open_game()
  tab.store(:local, "bookmark", saved)
  tab.reload()
  expect figures(tab) == expected
}

test "the last valley ends with the total, and leads back to the list" {
  tab = open_game()
  choose_valley(tab, 12)
  drive(tab, "nnenwwnwewwswneeeswnwwseeeesennnnnwn")
  expect tab.is_visible("That was the last valley. You have 3 of 36 stars.")
  tab.click("All valleys")
  expect tab.texts(css("dialog small")).last() == "Best 36 · Par 36"
}

test "a score is saved only at the hut, beside the others, and leaves out moves taken back" {
  earlier = `{"bests":{"Follow the Shade":14}}`
  tab = open_game()
  tab.store(:local, "scores", earlier)
  choose_valley(tab, 4)
  drive(tab, "ee")
  tab.click("Restart")
  drive(tab, "weeeee")
  tab.click("Undo")
  drive(tab, "ne")
  tab.click("Hint")
  tab.click("+1")
  expect saved_keys(tab, "best/").is_empty()
  drive(tab, "n")
  expect saved_keys(tab, "best/") == ["best/7/The Ferry"]
  for key in ["z", "r", "z"] { tab.press(key) }
  choose_valley(tab, 2)
  expect saved_keys(tab, "best/") == ["best/7/The Ferry"]
    and tab.stored(:local, "scores") == earlier
  expect crossed(tab)
    == ["1. Follow the Shade Best 14 · Par 6", "4. The Ferry Best 7 · Par 7 6 moves under way"]
}

test "a shorter trip replaces the best" {
  tab = open_game()
  drive(tab, "eneesswwnneese")
  choose_valley(tab, 1)
  drive(tab, first_route)
  tab.click("Valleys")
  expect tab.texts(css("dialog small")).first() == "Best 6 · Par 6"
}

test "a reload finds the trip as the last action left it" {
  (keys, expected) = each(
    ("z", "Moves 3, Par 6, Sun SW 3 pm"),
    ("r", "Moves 0, Par 6, Sun E 6 am"),
    ("h h", "Moves 3, Par 6, Sun SW 3 pm"),
    ("e e h", "Moves 4, Par 6, Sun W 6 pm"),
  )
  tab = open_game()
  drive(tab, "enew")
  for key in keys.words() { tab.press(key) }
  tab.reload()
  expect figures(tab) == expected
}

test "undo and restart stay in a newly opened valley, and so does a reload" {
  tab = open_game()
  drive(tab, "en")
  choose_valley(tab, 4)
  if each(false, true) { tab.reload() }
  tab.press("z")
  expect figures(tab) == "Moves 0, Par 7, Sun NW 9 pm"
  drive(tab, "ee")
  tab.press("r")
  expect figures(tab) == "Moves 0, Par 7, Sun NW 9 pm"
}

test "Z in a tab with nothing to undo doesn't erase the trip that another tab saved" {
  (idle, playing) = (open_game(), open_game())
  choose_valley(playing, 4)
  drive(playing, "eee")
  idle.press("z")
  playing.reload()
  expect figures(playing) == "Moves 3, Par 7, Sun E 6 am"
}

test "an action replaces another tab's bookmark exactly when it opens a valley or changes the trip" {
  set_time_limit(120s)
  theirs = "The Ford"
  tab = open_still(size: desktop)

  // A number chooses that valley, and the rest are keys.
  for step in "z r h e s 1 d d 1 h w d a h h z r r z d d s d h d 1 4 4".words() {
    tab.store(:local, "open", theirs)
    before = figures(tab)
    if step.to_int() is some(number) { choose_valley(tab, number) } else { tab.press(step) }
    is_idle = step.to_int() is none and figures(tab) == before
    expect (tab.stored(:local, "open") == theirs) == is_idle
  }
}

test "the player is told once if the trip can't be saved, and again if the score can't" {
  tab = open_game()
  tab.set_storage_full(true)
  drive(tab, "e")
  expect tab.is_visible(notice)
  tab.click("Dismiss")
  drive(tab, "nees")
  expect not tab.is_visible(notice)
  drive(tab, "e")
  expect tab.is_visible(notice) and tab.is_visible("Home in 6 moves")
}

test "looking at another valley keeps the trip, and Undo then takes its moves back" {
  tab = open_game()
  drive(tab, "ene")
  choose_valley(tab, 4)
  drive(tab, "ee")
  tab.reload()
  expect figures(tab) == "Moves 2, Par 7, Sun NE 3 am"
  choose_valley(tab, 1)
  expect figures(tab) == "Moves 3, Par 6, Sun SW 3 pm"
  tab.click("Undo")
  expect figures(tab) == "Moves 2, Par 6, Sun S Noon"
}

test "Next valley resumes another tab's trip, and a valley that was crossed opens afresh" {
  (first, second) = (open_game(), open_game())
  choose_valley(first, 2)
  drive(first, "ee")
  drive(second, "neeees")
  second.click("Next valley")
  expect figures(second) == "Moves 2, Par 9, Sun SE 9 am"
  choose_valley(second, 1)
  expect figures(second) == "Moves 0, Par 6, Sun E 6 am" and second.is_disabled("Undo")
  second.click("Valleys")
  expect second.texts(css("dialog small")).first() == "Best 6 · Par 6"
}

test "a trip that was saved as a lone bookmark outlasts a visit to another valley" {
  tab = open_game()
  tab.store(:local, "bookmark", `{"level":"The Ferry","route":["east","east"]}`)
  tab.reload()
  expect figures(tab) == "Moves 2, Par 7, Sun NE 3 am"
  choose_valley(tab, 1)
  drive(tab, "e")
  tab.reload()
  choose_valley(tab, 4)
  expect figures(tab) == "Moves 2, Par 7, Sun NE 3 am"
}

// A tab, and the valley and the trip that it should be showing.
data Player { tab: BrowserTab, index: Int, trip: Trip }

test "whatever two tabs do, each valley opens on the trip that was last changed there" {
  set_time_limit(120s)
  var dice = random.new(each(1, 2, 3))
  var kept = levels.map(level => Trip(level.start())), latest = 0
  var players = List.filled_by(2, _ => {
    Player { tab: open_still(size: phone), index: 0, trip: kept[0] }
  })

  for _ in 0..80 {
    edit player = players[dice.below(2)]
    before = copy player.trip
    match dice.below(10) {
      0..=2 => {
        player.index = [0, 1, 3][dice.below(3)]
        choose_valley(player.tab, player.index + 1)
        latest = player.index
        if kept[latest].valley.is_home() { kept[latest] = Trip(kept[latest].start) }
        player.trip = kept[latest]
      }
      3 => {
        player.tab.reload()
        player.index = latest
        player.trip = kept[latest]
      }
      4 => {
        player.tab.press("r")
        player.trip = Trip(before.start)
      }
      // Following the hints takes some trips all the way to the hut.
      else => for _ in 0..=dice.below(4) {
        some(:go(way, _)) = solver.hint([player.trip.valley]) else break
        drive(player.tab, way.name[..1])
        expect player.trip.move(way)
      }
    }

    if player.trip != before {
      latest = player.index
      kept[latest] = player.trip
    }

    expect figures(player.tab)
      .starts_with("Moves {player.trip.route.size}, Par {levels[player.index].par},")
    expect player.tab.name_of(css("canvas")) == words.for_picture(player.trip.valley)
  }
}

test "a trip or a bookmark that can't be read costs no other valley its trip" {
  set_time_limit(120s)
  is_earlier = each(false, true)
  sound = if is_earlier {
    `{"level":"Stepping Stones","route":["east","east"]}`
  } else {
    `["east","east"]`
  }

  damaged = each(sound.replace("east", "up"), sound[..sound.size - 11], "null")
  tab = open_game()
  if is_earlier {
    first = `{"level":"Follow the Shade","route":["east","north","east"]}`
    last = `{"level":"The Ferry","route":["east","east"]}`
    tab.store(:local, "routes", "{first}\n{damaged}\n{last}")
    tab.store(:local, "bookmark", damaged)
  } else {
    drive(tab, "ene")
    for number in [2, 4] {
      choose_valley(tab, number)
      drive(tab, "ee")
    }

    expect tab.stored(:local, "trip/Stepping Stones") == sound
    for key in ["trip/Stepping Stones", "open"] { tab.store(:local, key, damaged) }
  }

  tab.reload()
  expect figures(tab) == "Moves 3, Par 6, Sun SW 3 pm"
  choose_valley(tab, 2)
  expect figures(tab) == "Moves 0, Par 9, Sun NE 3 am"
  choose_valley(tab, 4)
  expect figures(tab) == "Moves 2, Par 7, Sun NE 3 am"
}

test "while storage is full, each valley keeps its trip in the tab, and is saved once there's room" {
  tab = open_game()
  drive(tab, "e")
  tab.set_storage_full(true)
  drive(tab, "ne")
  choose_valley(tab, 1)
  expect figures(tab) == "Moves 3, Par 6, Sun SW 3 pm"
  choose_valley(tab, 4)
  drive(tab, "ee")
  choose_valley(tab, 2)
  choose_valley(tab, 1)
  expect figures(tab) == "Moves 3, Par 6, Sun SW 3 pm"
  tab.set_storage_full(false)
  drive(tab, "e")
  tab.reload()
  choose_valley(tab, 4)
  expect figures(tab) == "Moves 2, Par 7, Sun NE 3 am"
}

test "a tab that missed another's save doesn't put back that valley's older trip" {
  tab = open_game()
  drive(tab, "e")
  tab.store(:local, "trip/Follow the Shade", `["east","north"]`, is_heard: false)
  if each(true, false) { choose_valley(tab, 4) }
  choose_valley(tab, 1)
  expect figures(tab) == "Moves 2, Par 6, Sun S Noon"
}

test "a lone bookmark isn't replaced while there's no room to keep its trip" {
  tab = open_game()
  tab.store(:local, "bookmark", `{"level":"The Ferry","route":["east","east"]}`)
  fill_storage(tab)
  tab.reload()
  choose_valley(tab, 8)
  expect tab.is_visible(notice)
  tab.reload()
  choose_valley(tab, 4)
  expect figures(tab) == "Moves 2, Par 7, Sun NE 3 am"
}

// Opens the list, and reads the valleys that have a trip under way.
fn listed_trips(tab: BrowserTab) -> List<Text> {
  tab.click("Valleys")
  tab.texts(css("dialog li", showing: "under way"))
}

test "the list counts the moves under way in each valley, and follows another tab" {
  tab = open_game()
  drive(tab, "ene")
  choose_valley(tab, 4)
  drive(tab, "ee")
  tab.reload()
  expect listed_trips(tab)
    == ["1. Follow the Shade Par 6 3 moves under way", "4. The Ferry Par 7 2 moves under way"]
  open_game().press("z")
  expect tab.texts(css(".under-way")) == ["3 moves under way", "1 move under way"]
}

test "the list leaves out a trip that's finished or restarted, and moves that the rules refuse" {
  tab = open_game()
  drive(tab, first_route)
  choose_valley(tab, 2)
  drive(tab, "ee")
  tab.press("r")
  tab.store(:local, "bookmark", `{"level":"The Ferry","route":["east","south","east"]}`)
  expect listed_trips(tab) == ["4. The Ferry Par 7 1 move under way"]
}

test "a bad best counts as no score for its valley alone, until the next arrival there" {
  bad = each("-5", "5", "6.5", `"six"`)
  tab = open_game()
  tab.store(:local, "scores", `{"bests":{"Follow the Shade":` + bad + `,"The Ferry":7}}`)
  tab.reload()
  tab.click("Valleys")
  expect tab.texts(css("dialog small"))[..4] == ["Par 6", "Par 9", "Par 10", "Best 7 · Par 7"]
  expect tab.name_of(css("dialog li:first-child .stars")) == "0 of 3 stars"
  expect tab.texts(css(".total")) == ["3 of 36 stars"]
  tab.press("escape")
  drive(tab, first_route)
  tab.reload()
  tab.click("Valleys")
  expect tab.texts(css("dialog small", showing: "Best")) == ["Best 6 · Par 6", "Best 7 · Par 7"]
  expect tab.texts(css(".total")) == ["6 of 36 stars"]
}

test "what an earlier version saved opens untouched, and its valleys keep their order" {
  set_time_limit(120s)
  tab = open_still(saved: earlier_saves())
  expect heading(tab) == "east" and figures(tab) == "Moves 1, Par 1, Sun SE 9 am"
  expect tab.is_visible("Turn sound on") and crossed(tab) == ["4. The Ferry Best 7 · Par 7"]
  (east, north) = ("east Par 1 1 move under way", "north Best 5 · Par 1 2 moves under way")
  expect cards(tab) == ["southwest Par 1", east, north] and all_saved(tab) == earlier_saves()
  delete_valley(tab, "southwest")
  open_link(tab, "valley={grove}&sun=sw&name=Again")
  expect cards(tab) == [east, north, "Again Par 1"]
}

test "Delete works while storage is full, even behind a trip that has no room" {
  set_time_limit(120s)
  tab = open_still(saved: earlier_saves())
  open_link(tab, "valley=sh&sun=n&name=New")
  choose_valley(tab, 1)
  fill_storage(tab)
  drive(tab, "e")
  tab.click("Dismiss")
  name = each("east", "north", "New")
  delete_valley(tab, name)
  expect not tab.is_visible(notice)
  reload(tab)
  listed: List<Text> = [
    "southwest Par 1",
    "east Par 1 1 move under way",
    "north Best 5 · Par 1 2 moves under way",
    "New Par 1",
  ]
  expect cards(tab) == listed.filter(card => not card.starts_with(name))
}
