// Helpers for the page tests.
import test_tabs { BrowserTab, css, open_blank_tab }

// The first lagoon's jaw is D3R2 A3D3 L2E3 W1E1 R1Y1 E3D1, and its snacks take 3, 3, 4 and 4.
pub fn open_game(address: Str = "/") -> BrowserTab {
  tab = open_blank_tab()
  tab.set_frame_rate(4)
  tab.visit(address)
  tab
}

pub fn type_keys(tab: BrowserTab, keys: Str) {
  for key in keys.chars { tab.press("{key}") }
}

pub fn eat(tab: BrowserTab, words: Str) {
  for word in words.words() {
    type_keys(tab, word)
    tab.press("enter")
  }
}

pub fn tooth(column: Int) -> Text { css(".tooth:nth-child({column + 1})") }

pub fn columns(tab: BrowserTab) -> List<Text> {
  List.filled_by(tab.count(css(".tooth")), column => tab.name_of(tooth(column)))
}

// The columns' labels, written as the rules' tests write a jaw.
pub fn labeled_jaw(tab: BrowserTab) -> Text {
  columns(tab)
    .map(label => label.replace("gold ", "").replace(", then", "").replace(" ", ""))
    .join(" ")
    .replace("Gap", "-")
}

pub fn status(tab: BrowserTab) -> List<Text> { tab.texts(css(".controls [role=status] > *")) }

pub fn words_so_far(tab: BrowserTab) -> Text { tab.texts(css(".eaten li")).join(" ") }

pub fn return_to_before(tab: BrowserTab, word: Str) { tab.click(css(".eaten button", text: word)) }

// Tried here, as a screen reader names it.
pub fn tried(tab: BrowserTab) -> List<Text> {
  List.filled_by(
    tab.count(css(".tried button")),
    at => tab.name_of(css(".tried li:nth-child({at + 1}) button")),
  )
}

// The rows under Unfinished, while Meals is open.
pub fn unfinished(tab: BrowserTab) -> List<Text> { tab.texts(css(".unfinished .go-on")) }

pub fn clear(tab: BrowserTab, title: Str) {
  tab.click("Clear {title}")
  tab.click("Clear")
}
