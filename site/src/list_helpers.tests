// Reads and uses the list of valleys.
import test_tabs { BrowserTab, becomes_true, css }

pub fn choose_valley(tab: BrowserTab, number: Int) {
  tab.click("Valleys")
  tab.click(css("dialog ol li:nth-child({number}) button"))
}

// Reads the cards under My valleys, once their pars have been found. The list has to be open.
pub fn my_valleys(tab: BrowserTab) -> List<Text> {
  expect becomes_true(10s, () => not tab.has_text(css("dialog"), "Checking"))
  tab.texts(css(".made .valley"))
}

pub fn choose_made(tab: BrowserTab, name: Str) {
  tab.click("Valleys")
  _ = my_valleys(tab)
  tab.click(css(".made:has([aria-label='{name}']) .valley"))
}

// Opens the list, reads the cards under My valleys, and closes it.
pub fn cards(tab: BrowserTab) -> List<Text> {
  tab.click("Valleys")
  listed = my_valleys(tab)
  tab.click("Close")
  listed
}

// The cards of those of the twelve that have a best.
pub fn crossed(tab: BrowserTab) -> List<Text> {
  tab.click("Valleys")
  listed = tab.texts(css("dialog ol li", showing: "Best"))
  tab.click("Close")
  listed
}

// Presses Delete on the first card that has this name. The list has to be open.
pub fn press_delete(tab: BrowserTab, name: Str) {
  index = tab.texts(css(".made .name")).find(name) else panic("no valley has that name")
  tab.click(css(".made:nth-child({index + 1}) .tools button", text: "Delete"))
}

// Answers the question of Delete or Replace.
pub fn say_yes(tab: BrowserTab) { tab.click(css(".confirm-buttons .danger")) }

pub fn delete_valley(tab: BrowserTab, name: Str) {
  tab.click("Valleys")
  press_delete(tab, name)
  say_yes(tab)
  tab.click("Close")
}
