// What a hint says, and which of two like teeth a letter takes after one.
import test_tabs { BrowserTab, css }
import ./browsing {
  clear, columns, eat, hint_pearl, main_button, open_game, status, take_hint, tooth, type_keys,
}

with test_tabs

test "each hint gives another letter" {
  tab = open_game()
  tab.click("Hint")
  expect status(tab)[1] == "Try a word that starts with W."
  tab.click("Hint")
  expect tab.is_visible("Bite WE")
  tab.click("Hint")
  tab.click("Hint")
  expect status(tab)[1] == "Try WED."
  tab.press("enter")
  expect status(tab)[0] == "Bite the cod with 3 letters"
}

test "a hint admits it when no word can finish the meal" {
  tab = open_game()
  eat(tab, "war aye")
  tab.click("Hint")
  expect status(tab)[1] == "There are words to spell, but none that can finish this meal."
  tab.click("Go back 1 bite")
  expect status(tab)[0] == "Bite the cod with 3 letters" and tab.is_disabled("Bite")
}

test "a hint says so when some gold can no longer be shed" {
  // This meal's K has three dots, and after these two words there are only two snacks left.
  tab = open_game("/?meal=lagoon-3")
  eat(tab, "yet sat")
  tab.click("Hint")
  expect status(tab)[1].ends_with(". Some gold is out of reach now.")
}

test "a hint goes back sooner than offer a coarse word" {
  tab = open_game("/?meal=wreck-52")
  eat(tab, "lawn law ranch worn")
  expect status(tab)[0].starts_with("Bite the")
  tab.click("Hint")
  expect status(tab)[1] == "There are words to spell, but none that can finish this meal."

  // Everyday words can't finish after LAW.
  expect tab.is_visible("Go back 3 bites")
}

fn hints(tab: BrowserTab, presses: Int) -> List<Text> {
  List.filled_by(presses, _ => {
    tab.click("Hint")
    status(tab)[1].replace("Try a word that starts with ", "")
  })
}

test "a hint doesn't stop at a slur on its way to SPICE" {
  tab = open_game("/?meal=wreck-67")
  eat(tab, "flee fed block flop bike")
  expect hints(tab, 4) == ["S.", "SP.", "SPI.", "Try SPICE."]
}

test "a hint doesn't stop at a slur on its way to NIGHT, whoever spelled the first letters" {
  tab = open_game("/?meal=wreck-34")
  eat(tab, "town urn quilt tile lone whole wig")
  expect hints(tab, 4) == ["N.", "NI.", "NIGH.", "Try NIGHT."]
  tab.press("escape")
  type_keys(tab, "ni")
  expect hints(tab, 1) == ["NIGH."]
}

const hinted_bite = "CAMP drops P, bringing up L."
const leftmost_bite = "CAMP drops A, and leaves 1 gap."

// The front row has two As and two Ps, and CAMP only leads on with the hint's.
fn open_before_camp() -> BrowserTab {
  tab = open_game("/?meal=reef-62")
  eat(tab, "tax tape tame fed")
  tab
}

fn preview_of(tab: BrowserTab, keys: Str) -> Text {
  type_keys(tab, keys)
  status(tab)[1]
}

test "typing the hinted word, or the rest of it, makes the hint's own bite" {
  set_time_limit(120s)
  tab = open_before_camp()
  tab.click("Hint")
  expect preview_of(tab, "amp") == hinted_bite
  tab.press("escape")
  expect preview_of(tab, "camp") == hinted_bite
  tab.press("enter")
  eat(tab, "camel")
  expect status(tab) == ["Not a crumb left!", "11 teeth for your necklace."]
}

test "without a hint a letter takes the left tooth, and a digit always takes its own" {
  set_time_limit(120s)
  tab = open_before_camp()
  expect preview_of(tab, "camp") == leftmost_bite
  take_hint(tab)
  expect preview_of(tab, "7361") == leftmost_bite
  tab.press("enter")
  expect status(tab)[0] == "Stuck jaw!"
}

test "the hint's teeth are forgotten once the jaw changes, or the page is reloaded" {
  set_time_limit(120s)
  tab = open_before_camp()
  take_hint(tab)
  if each(true, false) {
    for button in ["Undo", "Redo"] { tab.click(button) }
  } else {
    tab.reload()
  }

  expect preview_of(tab, "camp") == leftmost_bite
}

test "the hint's teeth outlast a refused bite, and choosing the same meal again" {
  set_time_limit(120s)
  tab = open_before_camp()
  take_hint(tab)
  eat(tab, "cpaa")
  tab.click("Meals")
  tab.click(css(".unfinished .go-on"))
  tab.focus(css("#stage"))
  expect preview_of(tab, "camp") == hinted_bite
}

// The places of the teeth that are picked, from the left.
fn picked_places(tab: BrowserTab) -> List<Int> {
  List
    .filled_by(columns(tab).size, column => column + 1)
    .filter(place => tab.attribute(tooth(place - 1), "aria-pressed") == "true")
}

test "the hint's teeth outlast a Clear that leaves the jaw as it is, but stay in their own tab" {
  set_time_limit(120s)
  tab = open_game("/?meal=reef-7")
  eat(tab, "oak")
  tab.click("Undo")
  take_hint(tab)
  tab.click("Meals")
  clear(tab, "Reef 7")
  tab.click("Close")
  type_keys(tab, "oak")
  expect main_button(tab) == "Bite OAK" and picked_places(tab) == [2, 3, 7]

  other = open_game("/?meal=reef-7")
  type_keys(other, "oak")
  expect main_button(other) == "Bite OAK" and picked_places(other) == [2, 3, 5]
  expect hint_pearl(tab) == "Missed" and hint_pearl(other) == "Missed"
}
