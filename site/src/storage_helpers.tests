import test_tabs { BrowserTab, css, open_blank_tab }
import ./play_helpers { my_valleys, wait_for_valley }

pub const notice = "Your changes couldn't be saved on this device."

pub fn all_saved(tab: BrowserTab) -> Map<Text, Text> {
  Map.of(tab.stored_keys(:local), key => (key, tab.stored(:local, key) else panic("it has a key")))
}

// The keys that begin with `prefix`, sorted.
pub fn saved_keys(tab: BrowserTab, prefix: Str) -> List<Text> {
  tab.stored_keys(:local).filter(key => key.starts_with(prefix))
}

// Fills storage to the brim. Unlike `set_storage_full`, this lets a text be replaced by a shorter.
pub fn fill_storage(tab: BrowserTab) {
  used = all_saved(tab).map((key, text) => key.size + text.size).sum()
  tab.store(:local, "filler", "x".repeat(5 * 1024 * 1024 - used - "filler".size))
}

// A small, still picture is quicker to paint.
pub fn open_small(saved: Map<Text, Text> = Map(), browser: Str = "tab") -> BrowserTab {
  tab = open_blank_tab(browser: browser)
  for key, text in saved { tab.store(:local, key, text) }

  tab.resize(320, 480)
  tab.set_reduced_motion(true)
  tab.visit("/")
  tab.set_frame_rate(5)
  wait_for_valley(tab)
  tab
}

pub fn cards(tab: BrowserTab) -> List<Text> {
  tab.click("Valleys")
  listed = my_valleys(tab)
  tab.click("Close")
  listed
}

// The cards of those of the twelve that have a best.
pub fn crossed(tab: BrowserTab) -> List<Text> {
  tab.click("Valleys")
  listed = tab.texts(css("dialog ol li", showing: "Best"))
  tab.click("Close")
  listed
}

pub fn delete_valley(tab: BrowserTab, name: Str) {
  tab.click("Valleys")
  tab.click(css(".tools[aria-label='{name}'] button", text: "Delete"))
  tab.click(css(".confirm-buttons .danger"))
  tab.click("Close")
}
