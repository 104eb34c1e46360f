// Helpers for the page tests.
import test_tabs { BrowserTab, css, open_blank_tab }

// Every frame has to be drawn while a test waits, so there are only a few of them.
pub fn new_tab() -> BrowserTab {
  tab = open_blank_tab()
  tab.set_frame_rate(4)
  tab
}

// The first lagoon's jaw is D3R2 A3D3 L2E3 W1E1 R1Y1 E3D1, and its snacks take 3, 3, 4 and 4.
pub fn open_game(address: Str = "/") -> BrowserTab {
  tab = new_tab()
  tab.visit(address)
  tab
}

// Opens the game with one attempt in storage, and perhaps one necklace. They're given as JSON, so
// that a save in an old format stays as it was written.
pub fn open_saved(attempt: Str, souvenir: Str? = none, address: Str = "/") -> BrowserTab {
  tab = new_tab()
  tab.store(:local, "attempts", `{"all":[` + attempt + "]}")
  if souvenir is some(text) {
    tab.store(:local, "necklaces", `{"souvenirs":[` + text + "]}")
  }

  tab.visit(address)
  tab
}

pub fn type_keys(tab: BrowserTab, keys: Str) {
  for key in keys.chars { tab.press("{key}") }
}

// Picks these columns' teeth by their digits.
pub fn pick(tab: BrowserTab, picks: [Int]) {
  for column in picks { tab.press("{column + 1}") }
}

pub fn eat(tab: BrowserTab, words: Str) {
  for word in words.words() {
    type_keys(tab, word)
    tab.press("enter")
  }
}

// Presses Hint, and erases the letters that it gave.
pub fn take_hint(tab: BrowserTab) {
  tab.click("Hint")
  tab.press("escape")
}

pub fn tooth(column: Int) -> Text { css(".tooth:nth-child({column + 1})") }

pub fn columns(tab: BrowserTab) -> List<Text> {
  List.filled_by(tab.count(css(".tooth")), column => tab.name_of(tooth(column)))
}

// The columns' labels, written as the rules' tests write a jaw.
pub fn labeled_jaw(tab: BrowserTab) -> Text {
  columns(tab)
    .map(label => label.replace("gold ", "").replace(", then", "").replace(" ", ""))
    .join(" ")
    .replace("Gap", "-")
}

pub fn front_row(tab: BrowserTab) -> List<Text> {
  labeled_jaw(tab).words().list().filter(column => column != "-").map(column => Text(column[..1]))
}

pub fn status(tab: BrowserTab) -> List<Text> { tab.texts(css(".controls [role=status] > *")) }

pub fn main_button(tab: BrowserTab) -> Text {
  [label] = tab.texts(css(".moves .primary")) else panic("there isn't just one main button")
  label
}

// What the header says of the no-hints pearl: "To do", "Earned" or "Missed".
pub fn hint_pearl(tab: BrowserTab) -> Text {
  pearls = tab.texts(css("header .pearl"))
  states: List<Text> = pearls.filter_map(pearl => Text(try pearl.strip_suffix(": Take no hints")))
  states.first() else panic("the header has no pearl for taking no hints")
}

pub fn words_so_far(tab: BrowserTab) -> Text { tab.texts(css(".eaten li")).join(" ") }

pub fn return_to_before(tab: BrowserTab, word: Str) { tab.click(css(".eaten button", text: word)) }

// Tried here, as a screen reader names it.
pub fn tried(tab: BrowserTab) -> List<Text> {
  List.filled_by(
    tab.count(css(".tried button")),
    at => tab.name_of(css(".tried li:nth-child({at + 1}) button")),
  )
}

// The rows under Unfinished, while Meals is open.
pub fn unfinished(tab: BrowserTab) -> List<Text> { tab.texts(css(".unfinished .go-on")) }

// The cards in Necklaces, while that's open.
pub fn necklaces(tab: BrowserTab) -> List<Text> {
  List.filled_by(
    tab.count(css(".gallery button")),
    at => tab.name_of(css(".gallery button:nth-child({at + 1})")),
  )
}

pub fn clear(tab: BrowserTab, title: Str) {
  tab.click("Clear {title}")
  tab.click("Clear")
}

pub fn open_phone(address: Str, width: Int, height: Int) -> BrowserTab {
  tab = open_game(address)
  tab.set_reduced_motion(true)
  tab.resize(width, height)
  tab
}

pub fn is_within(tab: BrowserTab, target: Str, width: F64, height: F64) -> Bool {
  tab.bounding_boxes(target).all(box => {
    0.0 <= box.x and box.x + box.width <= width and 0.0 <= box.y and box.y + box.height <= height
  })
}

// The words so far, and whether a hint has been taken.
pub fn progress(tab: BrowserTab) -> (Text, Bool) {
  (words_so_far(tab), hint_pearl(tab) == "Missed")
}
