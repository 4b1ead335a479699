import test_tabs { BrowserTab }
import ./drawing_helpers { grove }

pub const notice = "Your changes couldn't be saved on this device."

pub fn all_saved(tab: BrowserTab) -> Map<Text, Text> {
  Map.of(tab.stored_keys(:local), key => (key, tab.stored(:local, key) else panic("it has a key")))
}

// The keys that begin with `prefix`, sorted.
pub fn saved_keys(tab: BrowserTab, prefix: Str) -> List<Text> {
  tab.stored_keys(:local).filter(key => key.starts_with(prefix))
}

// Fills storage to the brim. Unlike `set_storage_full`, this lets a text be replaced by a shorter.
pub fn fill_storage(tab: BrowserTab) {
  used = all_saved(tab).map((key, text) => key.size + text.size).sum()
  tab.store(:local, "filler", "x".repeat(5 * 1024 * 1024 - used - "filler".size))
}

// Three groves, in the earlier form of saves, from before each valley had keys of its own. The
// draft is a grove too.
pub fn earlier_saves() -> Map<Text, Text> {
  var saved = Map<Text, Text>()
  saved["valleys"] = ["sw&name=southwest", "e&name=east", "n&name=north"]
    .map(rest => "valley={grove}&sun={rest}")
    .join("\n")
  saved["scores"] = `{"bests":{"The Ferry":7,"made/n/` + grove + `":5}}`
  saved["bookmark"] = `{"level":"made/e/` + grove + `","route":["west"]}`
  saved["routes"] = `{"level":"made/n/` + grove + `","route":["west","east"]}`
  saved["draft"] = `"valley=` + grove + `&sun=n&name="`
  saved["sound"] = "false"
  saved
}
