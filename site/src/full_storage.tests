// Plays in three tabs while the storage fills and empties, and compares them with a plain model.
import json
import random
import test_tabs { BrowserTab, css }
import ./browsing { clear, eat, hint_pearl, open_game, take_hint, unfinished, words_so_far }
import ./rules/attempts { Attempts }
import ./rules/souvenir { Collection }
import ./rules/waters { MealName }

with test_tabs

const routes: List<List<Text>> = [["LED", "DEW", "DEER", "LADY"], ["NOW", "TON", "WORN", "IRON"]]

fn name_of(meal: Int) -> MealName { MealName { waters: :lagoon, number: meal + 1 } }

// What's stored, or what one tab has still to store. The keys are places in `routes`.
data Ledger {
  eaten: Map<Int, Int> = Map(),
  hinted: Set<Int> = Set(),
  pearls: Map<Int, Int> = Map(),
}

fn Ledger.plus(self, later: Ledger) -> Ledger {
  var both = copy self
  for meal, count in later.eaten { both.eaten[meal] = count }
  for meal in later.hinted { both.hinted.add(meal) }
  for meal, count in later.pearls { both.pearls[meal] = max(count, @pearls.get(meal) else 0) }
  both
}

fn expect_stored(tab: BrowserTab, stored: Ledger) {
  attempts = json.try_decode<Attempts>(tab.stored(:local, "attempts") else "") else Attempts {}
  kept = json.try_decode<Collection>(tab.stored(:local, "necklaces") else "") else Collection()
  for meal in 0..routes.size {
    attempt = attempts.at(name_of(meal))
    expect (attempt?.bites.size else 0) == (stored.eaten.get(meal) else 0)
    expect (attempt?.is_hinted else false) == stored.hinted.has(meal)
    expect kept.souvenirs.first_where(one => one.name == name_of(meal))?.pearls()
      == stored.pearls.get(meal)
  }
}

fn expect_shown(tab: BrowserTab, meal: Int, known: Ledger) {
  expect words_so_far(tab) == routes[meal][..known.eaten.get(meal) else 0].join(" ")
  expect (hint_pearl(tab) == "Missed") == known.hinted.has(meal)
}

// Opens Meals, and leaves it open only if this meal is listed there as unfinished.
fn find_in_meals(tab: BrowserTab, meal: Int) -> Bool {
  tab.click("Meals")
  if unfinished(tab).any(row => row.starts_with(name_of(meal).title())) { return true }
  tab.click("Close")
  false
}

type Step = bite | undo | hint | choose | clear | sound

test "a save that has room stores all that its tab has done, and keeps the rest" {
  set_time_limit(300s)
  var rng = random.new(each(1..=2)), meals: List<Int> = [0, 0, 1]
  var stored = Ledger {}, unsaved = List.filled(meals.size, Ledger {}), overtaken = 0
  tabs = meals.map(meal => open_game("/?meal={name_of(meal).slug()}"))
  for tab in tabs { tab.set_frame_rate(1) }
  for turn in 0..48 {
    is_full = turn % 12 < 5
    if turn % 12 is 0 | 5 {
      for each_tab in tabs { each_tab.set_storage_full(is_full) }
    }

    at = rng.below(tabs.size)
    (tab, meal, listed) = (tabs[at], copy meals[at], rng.below(routes.size))
    known = stored.plus(unsaved[at])
    eaten = known.eaten.get(meal) else 0
    step: Step = if rng.chance(0.4) { :bite } else { Step.all[rng.below(Step.all.size)] }
    match step {
      :bite if eaten < 4 => {
        eat(tab, routes[meal][eaten])
        unsaved[at].eaten[meal] = eaten + 1
        if eaten == 3 {
          pearls = if known.hinted.has(meal) { 2 } else { 3 }
          unsaved[at].pearls[meal] = max(pearls, known.pearls.get(meal) else 0)
          for button in ["See your necklace", "Close"] { tab.click(button) }
        }
      }
      :undo if eaten > 0 => {
        tab.click("Undo")
        unsaved[at].eaten[meal] = eaten - 1
      }
      :hint if eaten < 4 => {
        take_hint(tab)
        unsaved[at].hinted.add(meal)
      }
      :choose if find_in_meals(tab, listed) => {
        tab.click(css(".unfinished .go-on strong", text: name_of(listed).title()))
        meals[at] = listed
      }
      :clear if find_in_meals(tab, listed) => {
        clear(tab, name_of(listed).title())
        tab.click("Close")
        unsaved[at].eaten[listed] = 0
      }
      :sound =>
        tab.click(if tab.is_visible("Sound is on") { "Sound is on" } else { "Sound is off" })
      else => continue
    }

    if not is_full {
      stored = stored.plus(replace(edit unsaved[at], Ledger {}))
      overtaken += unsaved.count(ledger => ledger != Ledger {})
    }

    expect_stored(tab, stored)
    for place, shown in tabs {
      expect_shown(shown, meals[place], stored.plus(unsaved[place]))
    }
  }

  // The comparison means little unless tabs saved while others had something unsaved.
  expect overtaken >= 5 and stored.pearls.size > 0
}
