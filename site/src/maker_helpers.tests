import test_tabs { BrowserTab, becomes_true, css }

pub fn open_maker(tab: BrowserTab) {
  tab.click("Valleys")
  tab.click("Make a valley")
}

pub fn copy_open_valley(tab: BrowserTab) {
  open_maker(tab)
  tab.click("Copy open valley")
}

pub fn verdict_now(tab: BrowserTab) -> Text { tab.texts(css(".verdict")).join("") }

pub fn verdict(tab: BrowserTab) -> Text {
  expect becomes_true(10s, () => verdict_now(tab) != "Checking…")
  verdict_now(tab)
}

pub fn square(x: Int, y: Int) -> Text { css("#square-{x}-{y}") }

pub fn paint(tab: BrowserTab, brush: Str, x: Int, y: Int) {
  tab.click(brush)
  tab.click(square(x, y))
}

// How many squares the page says have this on them.
pub fn count_of(tab: BrowserTab, label: Str) -> Int { tab.count(css("[aria-label$=': {label}']")) }

pub fn mark_at(tab: BrowserTab, x: Int, y: Int) -> Text {
  tab.name_of(square(x, y)).cut_text(": ").1 else ""
}

pub fn save_as(tab: BrowserTab, name: Str) {
  tab.type("Name", name)
  expect verdict(tab).starts_with("Par")
  tab.click("Save and play")
}

// The draft has to be a copy of the small drawing, with the sun in the north.
pub fn move_hut_north(tab: BrowserTab) {
  paint(tab, "Hut", 6, 3)
  expect verdict(tab) == "Par 7"
}
