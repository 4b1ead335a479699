import test_tabs { wait }
import ./canvas_helpers { five_wide, halo_color }
import ./levels { levels }
import ./play_helpers { choose_valley, drive, figures, open_game, report }

with test_tabs

test "following the hints crosses each valley in par" {
  set_time_limit(300s)
  index = each(0..levels.size)
  tab = open_game()

  // A small, still picture is quicker to paint.
  tab.resize(390, 800)
  tab.set_reduced_motion(true)
  choose_valley(tab, index + 1)
  for left in reverse 1..=levels[index].par {
    tab.press("h")
    advice = report(tab)
    expect advice.contains(". The hut is {left} move")
    drive(tab, advice[3..4])
  }

  expect tab.is_visible("Home in {levels[index].par} moves") and tab.is_disabled("Hint")
}

test "a hint lights up its square, and goes once the sled moves" {
  tab = open_game()
  drive(tab, "ene")
  tab.click("Hint")
  wait(1s)
  expect report(tab) == "Go east. The hut is 3 moves away."
  expect five_wide.color(tab, 3.23, 1.0) == halo_color
  expect five_wide.color(tab, 1.23, 1.0) != halo_color
  drive(tab, "e")
  expect report(tab) == "You can go north or east or south."
}

test "at a dead end, the hint offers to go back to where there was still a way" {
  tab = open_game()
  drive(tab, "enew")
  tab.click("Hint")
  expect report(tab) == "There's no way to the hut from here. Go back 1 move."
  tab.click("Go back")
  expect figures(tab) == "Moves 3, Par 6, Sun SW 3 pm"
}

test "going back takes off every move that it said it would, even after a thousand in circles" {
  lead_in = `"east","north","south","east","east","south","north","south"`
  lap = `,"south","east","east","north","south","west","west","north"`
  tab = open_game()
  tab.store(
    :local,
    "bookmark",
    `{"level":"Special Delivery","route":[` + lead_in + lap.repeat(130) + "]}",
  )
  tab.reload()
  expect figures(tab) == "Moves 1048, Par 16, Sun S Noon"
  tab.click("Hint")
  expect report(tab) == "There's no way to the hut from here. Go back 1,045 moves."
  tab.click("Go back")
  expect figures(tab) == "Moves 3, Par 16, Sun NW 9 pm"
}

test "a double click on Hint at a dead end gives the advice, and takes no moves off" {
  tab = open_game()
  drive(tab, "enew")
  tab.double_click("Hint")
  expect figures(tab) == "Moves 4, Par 6, Sun W 6 pm"
  expect report(tab) == "There's no way to the hut from here. Go back 1 move."
}
