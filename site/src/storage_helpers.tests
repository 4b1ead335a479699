import test_tabs { BrowserTab, css }
import ./play_helpers { my_valleys }

pub const notice = "Your changes couldn't be saved on this device."

pub fn all_saved(tab: BrowserTab) -> Map<Text, Text> {
  Map.of(tab.stored_keys(:local), key => (key, tab.stored(:local, key) else panic("it has a key")))
}

// The keys that begin with `prefix`, sorted.
pub fn saved_keys(tab: BrowserTab, prefix: Str) -> List<Text> {
  tab.stored_keys(:local).filter(key => key.starts_with(prefix))
}

// Fills storage to the brim. Unlike `set_storage_full`, this lets a text be replaced by a shorter.
pub fn fill_storage(tab: BrowserTab) {
  used = all_saved(tab).map((key, text) => key.size + text.size).sum()
  tab.store(:local, "filler", "x".repeat(5 * 1024 * 1024 - used - "filler".size))
}

pub fn cards(tab: BrowserTab) -> List<Text> {
  tab.click("Valleys")
  listed = my_valleys(tab)
  tab.click("Close")
  listed
}

// The cards of those of the twelve that have a best.
pub fn crossed(tab: BrowserTab) -> List<Text> {
  tab.click("Valleys")
  listed = tab.texts(css("dialog ol li", showing: "Best"))
  tab.click("Close")
  listed
}

pub fn delete_valley(tab: BrowserTab, name: Str) {
  tab.click("Valleys")
  tab.click(css(".tools[aria-label='{name}'] button", text: "Delete"))
  tab.click(css(".confirm-buttons .danger"))
  tab.click("Close")
}
