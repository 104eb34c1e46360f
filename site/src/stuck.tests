// How a stuck or tight jaw is announced, and where Go back lands.
import json
import random
import test_tabs { BrowserTab, css }
import ./browsing {
  columns, eat, hint_pearl, labeled_jaw, main_button, open_game, open_saved, pick, status,
  take_hint, tooth, type_keys, words_so_far,
}
import ./rules/attempts { Attempt }
import ./rules/helpers { bite_with, jaw_of }
import ./rules/meal { Meal }
import ./rules/model { Solver }
import ./rules/play { Play }
import ./rules/waters { MealName, Waters }
import ./rules/words { everyday_words }

with test_tabs

test "a stuck jaw is announced with the bite that causes it, and there's a way back" {
  tab = open_game()
  eat(tab, "war aye")
  expect status(tab)[0] == "Bite the boot with 4 letters"
  eat(tab, "dale")
  expect status(tab) == ["Stuck jaw!", "The front teeth spell no 4-letter word for the tuna."]
  expect columns(tab) == ["D 2, then R 2", "D 3", "L 1, then E 3", "Gap", "Gap", "E 2, then D 1"]
  expect tab.is_disabled("Hint")

  // AYE was already the mistake, so taking back DALE alone wouldn't help.
  tab.click("Go back 2 bites")
  expect status(tab)[0] == "Bite the cod with 3 letters"
  expect columns(tab)[4] == "Y 1"
}

test "typing on a stuck jaw doesn't hide the announcement or the way back" {
  tab = open_game()
  eat(tab, "war aye dale")
  type_keys(tab, "led")
  expect status(tab) == ["Stuck jaw!", "The front teeth spell no 4-letter word for the tuna."]
  expect tab.is_visible("Go back 2 bites")
}

test "a double click on Bite doesn't also take back the bite that got stuck" {
  tab = open_game()
  eat(tab, "war aye")
  type_keys(tab, "dale")
  tab.double_click("Bite DALE")
  expect status(tab)[0] == "Stuck jaw!"
}

// A careless game of these waters' first meal, which got stuck after this many bites.
fn stuck_game(waters: Waters, bite_count: Int) -> Play {
  var rng = random.new(1)
  (fresh, solver) = (Play(Meal(MealName { waters, number: 1 })), Solver())
  for _ in 0..300 {
    var play = copy fresh
    while rng.choice(solver.bites(play.game)) is some(picks) {
      bite_with(edit play, picks) catch _ { panic("the solver's bite was refused") }
    }

    if play.bites.size == bite_count and not play.game.is_finished() { return play }
  }

  panic("no game got stuck there")
}

// Opens the page as it was just before this game's last bite.
fn open_before_last_bite(play: Play) -> BrowserTab {
  bites = play.bites[..play.bites.size - 1]
  open_saved(json.encode(Attempt { name: play.meal.name, bites, is_hinted: false }))
}

fn looks_stuck(tab: BrowserTab) -> List<Bool> {
  [status(tab)[0] == "Stuck jaw!", tab.count(css(".controls.stuck")) == 1, tab.is_disabled("Hint")]
}

test "a stuck jaw is announced with its bite, and Go back stops where everyday words can finish" {
  (waters, bite_counts): (Waters, List<Int>) = each(
    (:lagoon, [3]),
    (:reef, [4, 5]),
    (:wreck, [3, 4, 5, 6, 7]),
    (:abyss, [3, 4, 5, 6, 7, 8, 9]),
    (:daily, [3, 5, 6]),
  )

  play = stuck_game(waters, each(bite_counts))
  tab = open_before_last_bite(play)
  expect looks_stuck(tab) == [false, false, false]

  last_bite = play.bites[play.bites.size - 1]
  if play.bites.size % 2 == 0 {
    pick(tab, last_bite)
    tab.press("enter")
  } else {
    for column in last_bite { tab.click(tooth(column)) }
    tab.click(css(".moves .primary"))
  }

  // The page's clock hasn't moved, so the bite's animation has only just begun.
  snack = play.game.snacks[0].name
  notice = ["Stuck jaw!", "The front teeth spell no {snack.size}-letter word for the {snack}."]
  expect status(tab) == notice
  expect looks_stuck(tab) == [true, true, true]
  tab.reload()
  expect status(tab) == notice

  var solver = Solver(words: everyday_words), kept = play.bites.size
  while not solver.outlook(play.game_after(kept)).can_finish() { kept -= 1 }
  tab.click("Go back {(play.bites.size - kept).with_noun("bite", "bites")}")
  expect labeled_jaw(tab) == jaw_of(play.game_after(kept))
  expect looks_stuck(tab) == [false, false, false]
}

test "the announcement replaces a hint or a refusal, and goes when another meal is opened" {
  play = stuck_game(:abyss, 6)
  tab = open_before_last_bite(play)
  take_hint(tab)
  pick(tab, play.bites[play.bites.size - 1])

  // The word is full, so this letter is refused.
  type_keys(tab, "e")
  expect status(tab)[1] == "That's all the letters this snack takes."
  tab.press("enter")
  expect status(tab)[0] == "Stuck jaw!" and status(tab)[1].starts_with("The front teeth spell no")

  tab.click("Meals")
  tab.click("Reef 1")
  expect looks_stuck(tab) == [false, false, false] and tab.is_disabled("Bite")
  tab.click("Meals")
  tab.click("Abyss 1")
  expect looks_stuck(tab) == [true, true, true]
}

test "a tight jaw is announced at once, even in place of a newcomer's lesson, and play goes on" {
  tab = open_game("/?meal=abyss-93")
  eat(tab, "pint")

  // They're NICKS, RICKS, RINKS, WICKS and WINKS.
  notice = "No everyday word fits, but 5 others do. Try plurals and endings."
  expect status(tab)[1] == notice and looks_stuck(tab) == [false, false, false]
  eat(tab, "winks")
  expect words_so_far(tab) == "PINT WINKS"
}

test "Go back passes over a jaw that only a rare word can finish" {
  tab = open_game()
  eat(tab, "raw led lady")
  expect status(tab)[0] == "Stuck jaw!"
  tab.click("Go back 2 bites")
  expect tab.name_of(css("#picture")).ends_with("Teeth on its necklace: R W.")
  expect status(tab)[1].starts_with("A tooth with no dots drops")
}

test "a tight jaw offers Go back, until a letter is picked" {
  tab = open_game()
  eat(tab, "raw led lead")
  tab.reload()
  expect status(tab)[1] == "No everyday word fits, but 1 other does. Try plurals and endings."
  expect main_button(tab) == "Go back 2 bites"
  type_keys(tab, "e")
  expect main_button(tab) == "Bite E"
  tab.press("backspace")
  tab.click("Go back 2 bites")
  expect words_so_far(tab) == "RAW"
}

test "Go back says so if some gold is out of reach where it lands, and takes no hint" {
  tab = open_game("/?meal=lagoon-3")
  eat(tab, "yet say seat")
  tab.click("Go back 1 bite")
  expect status(tab)[1] == "Some gold is out of reach from here."
  expect hint_pearl(tab) == "To do"
}
