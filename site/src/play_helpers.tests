import test_tabs { BrowserTab, becomes_true, css, open_blank_tab, open_tab }

// The way through the first valley, in par.
pub const first_route = "eneese"

// Few frames make for a quick test.
pub fn open_game() -> BrowserTab {
  tab = open_tab("/")
  tab.set_frame_rate(5)
  tab
}

// Opens the game on a still picture, which is quicker to paint, and all the more so if it's small.
pub fn open_still(
  size: (Int, Int) = (320, 480),
  saved: Map<Text, Text> = Map(),
  browser: Str = "tab",
  has_touch_screen: Bool = false,
) -> BrowserTab {
  tab = open_blank_tab(browser: browser)
  for key, text in saved { tab.store(:local, key, text) }

  if has_touch_screen { tab.add_touch_screen() }
  tab.resize(size.0, size.1)
  tab.set_reduced_motion(true)
  tab.visit("/")
  tab.set_frame_rate(5)
  wait_for_valley(tab)
  tab
}

// A made valley doesn't open until its par has been found.
pub fn wait_for_valley(tab: BrowserTab) {
  expect becomes_true(10s, () => tab.count(css(".figures")) == 1)
}

pub fn open_link(tab: BrowserTab, query: Str) {
  tab.visit("/?{query}")
  wait_for_valley(tab)
}

pub fn reload(tab: BrowserTab) {
  tab.reload()
  wait_for_valley(tab)
}

pub fn heading(tab: BrowserTab) -> Text { tab.texts(css(".briefing h2")).join("") }

table arrow_key(initial: u8) -> Str {
  'n'  => "up"
  'e'  => "right"
  's'  => "down"
  else => "left"
}

pub fn drive(tab: BrowserTab, route: Str) {
  for initial in route.bytes { tab.press(arrow_key(initial)) }
}

pub fn figures(tab: BrowserTab) -> Text { tab.texts(css(".figures div")).join(", ") }

pub fn report(tab: BrowserTab) -> Text { tab.texts(css(".report")).join("") }
