// Looks for ways to lose bites, the mark of a hint, or a necklace.
import random
import test_tabs { BrowserTab, css }
import ./browsing {
  eat, hint_pearl, open_game, open_saved, status, take_hint, type_keys, words_so_far,
}

with test_tabs

// The words so far, and whether a hint has been taken.
fn progress(tab: BrowserTab) -> (Text, Bool) { (words_so_far(tab), hint_pearl(tab) == "Missed") }

test "a meal's necklace leads back to a second attempt that's under way" {
  set_time_limit(120s)
  tab = open_game()
  eat(tab, "lad lad dare reed")
  tab.click("See your necklace")
  tab.click("Play this again")
  take_hint(tab)
  eat(tab, "lad war")
  tab.click("Meals")
  tab.click("Reef 1")
  tab.click("Necklaces")
  tab.click("Lagoon 1, 2 pearls: L D A R")
  tab.click("Go on with this meal")
  expect progress(tab) == ("LAD WAR", true)
}

test "a tab that was left open doesn't wipe the bites and the hint of another" {
  set_time_limit(120s)
  (left_open, played) = (open_game(), open_game())
  take_hint(played)
  eat(played, "lad lad")
  take_hint(left_open)
  played.reload()
  expect progress(played) == ("LAD LAD", true)
}

const plain_route: List<Text> = ["LAD", "LAD", "DARE", "REED"]

type Step = bite | undo | hint | reload | leave_and_return | play_again

test "whichever tab takes each step, both show the meal as one tab would" {
  set_time_limit(180s)
  var rng = random.new(each(1..=2)), eaten = 0, is_hinted = false, taken = Set<Step>()
  tabs = [open_game("/?meal=lagoon-1"), open_game("/?meal=lagoon-1")]
  while taken.size < Step.all.size {
    tab = tabs[rng.below(2)]
    step: Step = if rng.chance(0.4) { :bite } else { Step.all[rng.below(Step.all.size)] }
    is_finished = eaten == plain_route.size
    match step {
      :bite if not is_finished => {
        eat(tab, plain_route[eaten])
        eaten += 1
        if eaten == plain_route.size {
          tab.click("See your necklace")
          tab.click("Close")
        }
      }
      :undo if eaten > 0 => {
        tab.click("Undo")
        eaten -= 1
      }
      :hint if not is_finished => {
        take_hint(tab)
        is_hinted = true
      }
      :reload => tab.reload()
      :leave_and_return => {
        tab.visit("/?meal=reef-1")
        take_hint(tab)
        tab.back()
      }
      :play_again if is_finished => {
        tab.click("See your necklace")
        tab.click("Play this again")
        (eaten, is_hinted) = (0, false)
      }
      else => continue
    }

    taken.add(step)
    for shown in tabs {
      expect progress(shown) == (plain_route[..eaten].join(" "), is_hinted)
    }
  }
}

test "a move in another meal leaves a tab's word and its dialog alone" {
  set_time_limit(120s)
  (spelling, other) = (open_game(), open_game("/?meal=lagoon-2"))
  eat(spelling, "lad")
  type_keys(spelling, "wa")
  spelling.click("How to play")
  eat(other, "now")
  spelling.click("Close")
  expect progress(spelling) == ("LAD", false) and spelling.is_visible("Bite WA")
}

test "a move in another meal leaves a tab alone, even if the rules refuse some of its saved bites" {
  set_time_limit(120s)
  bites = each("[[2,1,0]]", "[[2,1,0],[0,2,3]]", "[[2,1,0],[9,9,9],[2,1,0]]")
  attempt = `{"name":{"waters":"lagoon","number":1},"bites":` + bites + `,"is_hinted":true}`
  tab = open_saved(attempt)
  type_keys(tab, "wa")
  tab.click("How to play")
  eat(open_game("/?meal=lagoon-2"), "now")
  tab.click("Close")
  expect progress(tab) == ("LAD", true) and tab.is_visible("Bite WA")
}

test "bites that couldn't be saved outlast another tab's save" {
  set_time_limit(120s)
  (tab, other) = (open_game(), open_game("/?meal=lagoon-2"))
  eat(tab, "lad")
  tab.set_storage_full(true)
  eat(tab, "war")
  tab.set_storage_full(false)
  eat(other, "now")
  expect progress(tab) == ("LAD WAR", false)
}

fn necklaces_after_reload(tab: BrowserTab) -> List<Text> {
  tab.reload()
  tab.click("Necklaces")
  List.filled_by(
    tab.count(css(".gallery button")),
    at => tab.name_of(css(".gallery button:nth-child({at + 1})")),
  )
}

test "a necklace that couldn't be saved at first is saved with the next meal" {
  set_time_limit(120s)
  tab = open_game()
  eat(tab, "lad lad draw")
  tab.set_storage_full(true)
  eat(tab, "reed")
  tab.set_storage_full(false)
  tab.click("See your necklace")
  tab.click("Play Lagoon 2")
  expect necklaces_after_reload(tab) == ["Lagoon 1, 3 pearls: L D R A W E"]
}

test "whatever is saved after storage was full, the best necklace is saved too" {
  set_time_limit(120s)
  tab = open_game()
  eat(tab, "lad lad")
  if each(false, true) {
    // The meal has a plainer necklace already.
    eat(tab, "dare reed")
    for _ in 0..2 { tab.click("Undo") }
  }

  tab.set_storage_full(true)
  eat(tab, "draw reed")
  tab.set_storage_full(false)
  for button in each<List<Text>>(
    ["Undo"],
    ["Meals", "Reef 1"],
    ["See your necklace", "Play this again"],
  ) {
    tab.click(button)
  }

  expect necklaces_after_reload(tab) == ["Lagoon 1, 3 pearls: L D R A W E"]
}

test "however a finished meal is opened, its necklace is in the collection" {
  set_time_limit(120s)
  bites = `[[2,1,0],[2,1,0],[0,4,1,3],[0,2,3,1]]`
  attempt = `{"name":{"waters":"lagoon","number":1},"bites":` + bites + `,"is_hinted":false}`
  address = each("/", "/?meal=lagoon-1", "/?meal=reef-1")
  tab = open_saved(attempt, address: address)
  if address == "/?meal=reef-1" {
    tab.click("Meals")
    tab.click("Lagoon 1")
  }

  tab.click("See your necklace")
  tab.click("Play Lagoon 2")
  expect necklaces_after_reload(tab) == ["Lagoon 1, 3 pearls: L D R A W E"]
}

test "after a refused necklace and another tab's, the next save keeps both and all that follows" {
  set_time_limit(120s)
  tab = open_game("/?meal=lagoon-1")
  eat(tab, "led dew deer")
  tab.set_storage_full(true)
  eat(tab, "lady")
  expect tab.is_visible("Your changes couldn't be saved on this device.")
  tab.set_storage_full(false)
  eat(open_game("/?meal=lagoon-3"), "yak key task east")
  tab.click("See your necklace")
  tab.click("Play Lagoon 2")
  eat(tab, "now ton worn iron")
  expect necklaces_after_reload(tab).sorted() == [
    "Lagoon 1, 3 pearls: W D E E R L D Y",
    "Lagoon 2, 3 pearls: T W O N I R O N",
    "Lagoon 3, 3 pearls: Y K E A S T",
  ]

  for number in 1..=3 {
    tab.visit("/?meal=lagoon-{number}")
    expect status(tab)[0] == "Not a crumb left!"
  }
}

test "after a refused bite and another tab's, the next save keeps both" {
  set_time_limit(120s)
  tab = open_game("/?meal=lagoon-1")
  tab.set_storage_full(true)
  eat(tab, "led")
  tab.set_storage_full(false)
  other = open_game("/?meal=reef-1")
  eat(other, "hem")
  other.close()
  eat(tab, "dew deer")
  tab.reload()
  expect progress(tab) == ("LED DEW DEER", false)
  tab.visit("/?meal=reef-1")
  expect progress(tab) == ("HEM", false)
}
