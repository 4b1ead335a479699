import json
import test_tabs { BrowserTab }
import ./drawing_helpers { grove, small }

pub const notice = "Your changes couldn't be saved on this device."

pub fn all_saved(tab: BrowserTab) -> Map<Text, Text> {
  Map.of(tab.stored_keys(:local), key => (key, tab.stored(:local, key) else panic("it has a key")))
}

// The keys that begin with `prefix`, sorted.
pub fn saved_keys(tab: BrowserTab, prefix: Str) -> List<Text> {
  tab.stored_keys(:local).filter(key => key.starts_with(prefix))
}

// Fills storage to the brim. Unlike `set_storage_full`, this lets a text be replaced by a shorter.
pub fn fill_storage(tab: BrowserTab) {
  used = all_saved(tab).map((key, text) => key.size + text.size).sum()
  tab.store(:local, "filler", "x".repeat(5 * 1024 * 1024 - used - "filler".size))
}

// The two forms of saves that the page reads. In the earlier one, all the valleys share four keys.
// A test that sets up storage by hand tries both, or else says which it's about.
pub type Form = current | earlier

table direction_name(initial: u8) -> Str {
  'n'  => "north"
  'e'  => "east"
  's'  => "south"
  else => "west"
}

// Stores the valley that was last open, with its trip. `route` is spelled as for `drive`.
pub fn Form.store_bookmark(self, tab: BrowserTab, course: Str, route: Str) {
  moves = "[{route.bytes.map(initial => json.quote(direction_name(initial))).join(",")}]"
  match self {
    :current => {
      tab.store(:local, "open", course)
      tab.store(:local, "trip/{course}", moves)
    }
    :earlier => tab.store(:local, "bookmark", `{"level":"` + course + `","route":` + moves + "}")
  }
}

// Each best is a valley and its moves, which needn't be a number.
pub fn Form.store_bests(self, tab: BrowserTab, bests: [(Text, Text)]) {
  match self {
    :current => for (course, moves) in bests { tab.store(:local, "best/{moves}/{course}", "") }
    :earlier => {
      members = bests.map(((course, moves)) => "{json.quote(course)}:{moves}")
      tab.store(:local, "scores", `{"bests":{` + members.join(",") + "}}")
    }
  }
}

// Stores the small drawing under each of these suns and names. Each is given a par of 3, which the
// page mustn't believe.
pub fn Form.store_valleys(self, tab: BrowserTab, valleys: [(Text, Text)]) {
  match self {
    :current => for number, (point, name) in valleys {
      card = json.fill(`{"name":?,"place":{"number":?,"first":""},"par":3}`, name, number)
      tab.store(:local, "card/made/{point}/{small}", card)
    }
    :earlier => {
      lines = valleys.map(((point, name)) => "valley={small}&sun={point}&name={name}&par=3")
      tab.store(:local, "valleys", lines.join("\n"))
    }
  }
}

// Three groves in the earlier form, with a copy of one as the draft.
pub fn earlier_saves() -> Map<Text, Text> {
  var saved = Map<Text, Text>()
  saved["valleys"] = ["sw&name=southwest", "e&name=east", "n&name=north"]
    .map(rest => "valley={grove}&sun={rest}")
    .join("\n")
  saved["scores"] = `{"bests":{"The Ferry":7,"made/n/` + grove + `":5}}`
  saved["bookmark"] = `{"level":"made/e/` + grove + `","route":["west"]}`
  saved["routes"] = `{"level":"made/n/` + grove + `","route":["west","east"]}`
  saved["draft"] = `"valley=` + grove + `&sun=n&name="`
  saved["sound"] = "false"
  saved
}
