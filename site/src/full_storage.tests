// What becomes of play that the browser refuses to save.
import json
import random
import test_tabs { BrowserTab, css }
import ./browsing {
  clear, eat, hint_pearl, necklaces, open_game, open_saved, progress, status, take_hint, tried,
  unfinished, words_so_far,
}
import ./rules/attempts { Attempts }
import ./rules/souvenir { Collection }
import ./rules/waters { MealName }

with test_tabs

test "the game goes on when storage is full" {
  tab = open_game()
  tab.set_storage_full(true)
  eat(tab, "lad lad draw reed")
  tab.click("See your necklace")
  expect tab.is_visible("A necklace of 6 teeth") and tab.is_visible("Play Lagoon 2")
}

test "bites that couldn't be saved outlast another tab's save" {
  set_time_limit(120s)
  (tab, other) = (open_game(), open_game("/?meal=lagoon-2"))
  eat(tab, "lad")
  tab.set_storage_full(true)
  eat(tab, "war")
  tab.set_storage_full(false)
  eat(other, "now")
  expect progress(tab) == ("LAD WAR", false)
}

fn necklaces_after_reload(tab: BrowserTab) -> List<Text> {
  tab.reload()
  tab.click("Necklaces")
  necklaces(tab)
}

test "a necklace that couldn't be saved at first is saved with the next meal" {
  set_time_limit(120s)
  tab = open_game()
  eat(tab, "lad lad draw")
  tab.set_storage_full(true)
  eat(tab, "reed")
  tab.set_storage_full(false)
  tab.click("See your necklace")
  tab.click("Play Lagoon 2")
  expect necklaces_after_reload(tab) == ["Lagoon 1, 3 pearls: L D R A W E"]
}

test "a necklace that couldn't be saved at first is saved when a meal is cleared" {
  set_time_limit(120s)
  tab = open_game("/?meal=lagoon-3")
  eat(tab, "yet")
  tab.visit("/?meal=reef-1")
  eat(tab, "hem")
  tab.visit("/?meal=lagoon-1")
  eat(tab, "led dew deer")
  tab.set_storage_full(true)
  eat(tab, "lady")
  tab.set_storage_full(false)
  tab.click("Meals")
  clear(tab, "Reef 1")
  tab.visit("/?meal=reef-1")
  tab.click("Necklaces")
  expect tab.is_visible("Lagoon 1, 3 pearls: W D E E R L D Y")
}

test "whatever is saved after storage was full, the best necklace is saved too" {
  set_time_limit(120s)
  tab = open_game()
  eat(tab, "lad lad")
  if each(false, true) {
    // The meal has a plainer necklace already.
    eat(tab, "dare reed")
    for _ in 0..2 { tab.click("Undo") }
  }

  tab.set_storage_full(true)
  eat(tab, "draw reed")
  tab.set_storage_full(false)
  for button in each<List<Text>>(
    ["Undo"],
    ["Meals", "Reef 1"],
    ["See your necklace", "Play this again"],
  ) {
    tab.click(button)
  }

  expect necklaces_after_reload(tab) == ["Lagoon 1, 3 pearls: L D R A W E"]
}

test "however a finished meal is opened, its necklace is in the collection" {
  set_time_limit(120s)
  bites = `[[2,1,0],[2,1,0],[0,4,1,3],[0,2,3,1]]`
  attempt = `{"name":{"waters":"lagoon","number":1},"bites":` + bites + `,"is_hinted":false}`
  address = each("/", "/?meal=lagoon-1", "/?meal=reef-1")
  tab = open_saved(attempt, address: address)
  if address == "/?meal=reef-1" {
    tab.click("Meals")
    tab.click("Lagoon 1")
  }

  tab.click("See your necklace")
  tab.click("Play Lagoon 2")
  expect necklaces_after_reload(tab) == ["Lagoon 1, 3 pearls: L D R A W E"]
}

test "after a refused necklace and another tab's, the next save keeps both and all that follows" {
  set_time_limit(120s)
  tab = open_game("/?meal=lagoon-1")
  eat(tab, "led dew deer")
  tab.set_storage_full(true)
  eat(tab, "lady")
  expect tab.is_visible("Your changes couldn't be saved on this device.")
  tab.set_storage_full(false)
  eat(open_game("/?meal=lagoon-3"), "yak key task east")
  tab.click("See your necklace")
  tab.click("Play Lagoon 2")
  eat(tab, "now ton worn iron")
  expect necklaces_after_reload(tab).sorted() == [
    "Lagoon 1, 3 pearls: W D E E R L D Y",
    "Lagoon 2, 3 pearls: T W O N I R O N",
    "Lagoon 3, 3 pearls: Y K E A S T",
  ]

  for number in 1..=3 {
    tab.visit("/?meal=lagoon-{number}")
    expect status(tab)[0] == "Not a crumb left!"
  }
}

test "after a refused bite and another tab's, the next save keeps both" {
  set_time_limit(120s)
  tab = open_game("/?meal=lagoon-1")
  tab.set_storage_full(true)
  eat(tab, "led")
  tab.set_storage_full(false)
  other = open_game("/?meal=reef-1")
  eat(other, "hem")
  other.close()
  eat(tab, "dew deer")
  tab.reload()
  expect progress(tab) == ("LED DEW DEER", false)
  tab.visit("/?meal=reef-1")
  expect progress(tab) == ("HEM", false)
}

test "the sound button saves a meal and a necklace that were refused" {
  set_time_limit(120s)
  tab = open_game()
  tab.set_storage_full(true)
  eat(tab, "led dew deer lady")
  tab.set_storage_full(false)
  tab.click("Sound is on")
  tab.reload()
  expect status(tab)[0] == "Not a crumb left!" and tab.is_visible("Sound is off")
  tab.click("Necklaces")
  expect tab.is_visible("1 necklace, with 8 teeth and 3 pearls.")
}

test "a tab keeps its refused bite, and its next save replaces another tab's but not their hint" {
  set_time_limit(120s)
  tab = open_game("/?meal=lagoon-1")
  tab.set_storage_full(true)
  eat(tab, "led")
  tab.set_storage_full(false)
  other = open_game("/?meal=lagoon-1")
  eat(other, "raw")
  other.click("Hint")
  expect words_so_far(tab) == "LED" and words_so_far(other) == "RAW"
  eat(tab, "dew")
  expect progress(tab) == ("LED DEW", true) and progress(other) == ("LED DEW", true)
  for _ in 0..2 { other.click("Undo") }
  expect tried(other) == ["LED"]
}

// The rest of this file plays in three tabs while the storage fills and empties, and compares them
// with a plain model.
const routes: List<List<Text>> = [["LED", "DEW", "DEER", "LADY"], ["NOW", "TON", "WORN", "IRON"]]

fn name_of(meal: Int) -> MealName { MealName { waters: :lagoon, number: meal + 1 } }

// What's stored, or what one tab has still to store. The keys are places in `routes`.
data Ledger {
  eaten: Map<Int, Int> = Map(),
  hinted: Set<Int> = Set(),
  pearls: Map<Int, Int> = Map(),
}

fn Ledger.plus(self, later: Ledger) -> Ledger {
  var both = copy self
  for meal, count in later.eaten { both.eaten[meal] = count }
  for meal in later.hinted { both.hinted.add(meal) }
  for meal, count in later.pearls { both.pearls[meal] = max(count, @pearls.get(meal) else 0) }
  both
}

fn expect_stored(tab: BrowserTab, stored: Ledger) {
  attempts = json.try_decode<Attempts>(tab.stored(:local, "attempts") else "") else Attempts {}
  kept = json.try_decode<Collection>(tab.stored(:local, "necklaces") else "") else Collection()
  for meal in 0..routes.size {
    attempt = attempts.at(name_of(meal))
    expect (attempt?.bites.size else 0) == (stored.eaten.get(meal) else 0)
    expect (attempt?.is_hinted else false) == stored.hinted.has(meal)
    expect kept.souvenirs.first_where(one => one.name == name_of(meal))?.pearls()
      == stored.pearls.get(meal)
  }
}

fn expect_shown(tab: BrowserTab, meal: Int, known: Ledger) {
  expect words_so_far(tab) == routes[meal][..known.eaten.get(meal) else 0].join(" ")
  expect (hint_pearl(tab) == "Missed") == known.hinted.has(meal)
}

// Opens Meals, and leaves it open only if this meal is listed there as unfinished.
fn find_in_meals(tab: BrowserTab, meal: Int) -> Bool {
  tab.click("Meals")
  if unfinished(tab).any(row => row.starts_with(name_of(meal).title())) { return true }
  tab.click("Close")
  false
}

type Step = bite | undo | hint | choose | clear | sound

test "a save that has room stores all that its tab has done, and keeps the rest" {
  set_time_limit(300s)
  var rng = random.new(each(1..=2)), meals: List<Int> = [0, 0, 1]
  var stored = Ledger {}, unsaved = List.filled(meals.size, Ledger {}), overtaken = 0
  tabs = meals.map(meal => open_game("/?meal={name_of(meal).slug()}"))
  for tab in tabs { tab.set_frame_rate(1) }
  for turn in 0..48 {
    is_full = turn % 12 < 5
    if turn % 12 is 0 | 5 {
      for each_tab in tabs { each_tab.set_storage_full(is_full) }
    }

    at = rng.below(tabs.size)
    (tab, meal, listed) = (tabs[at], copy meals[at], rng.below(routes.size))
    known = stored.plus(unsaved[at])
    eaten = known.eaten.get(meal) else 0
    step: Step = if rng.chance(0.4) { :bite } else { Step.all[rng.below(Step.all.size)] }
    match step {
      :bite if eaten < 4 => {
        eat(tab, routes[meal][eaten])
        unsaved[at].eaten[meal] = eaten + 1
        if eaten == 3 {
          pearls = if known.hinted.has(meal) { 2 } else { 3 }
          unsaved[at].pearls[meal] = max(pearls, known.pearls.get(meal) else 0)
          for button in ["See your necklace", "Close"] { tab.click(button) }
        }
      }
      :undo if eaten > 0 => {
        tab.click("Undo")
        unsaved[at].eaten[meal] = eaten - 1
      }
      :hint if eaten < 4 => {
        take_hint(tab)
        unsaved[at].hinted.add(meal)
      }
      :choose if find_in_meals(tab, listed) => {
        tab.click(css(".unfinished .go-on strong", text: name_of(listed).title()))
        meals[at] = listed
      }
      :clear if find_in_meals(tab, listed) => {
        clear(tab, name_of(listed).title())
        tab.click("Close")
        unsaved[at].eaten[listed] = 0
      }
      :sound =>
        tab.click(if tab.is_visible("Sound is on") { "Sound is on" } else { "Sound is off" })
      else => continue
    }

    if not is_full {
      stored = stored.plus(replace(edit unsaved[at], Ledger {}))
      overtaken += unsaved.count(ledger => ledger != Ledger {})
    }

    expect_stored(tab, stored)
    for place, shown in tabs {
      expect_shown(shown, meals[place], stored.plus(unsaved[place]))
    }
  }

  // The comparison means little unless tabs saved while others had something unsaved.
  expect overtaken >= 5 and stored.pearls.size > 0
}
