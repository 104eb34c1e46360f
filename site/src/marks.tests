// Which jaws get a mark, and where it shows.
import test_tabs { css }
import ./browsing {
  eat, hint_pearl, main_button, open_game, open_saved, return_to_before, status, take_hint, tried,
  type_keys,
}

with test_tabs

test "Go back marks the jaws that it leaves and passes over, however they're reached again" {
  set_time_limit(120s)
  tab = open_game()
  eat(tab, "raw led lady")
  tab.click("Go back 2 bites")
  expect tried(tab) == ["LED needs a rarer word"]
  type_keys(tab, "led")
  expect status(tab)[1] == "LED drops E, and leaves 1 gap. That needs a rarer word."
  tab.click("Redo")
  expect tried(tab) == ["LADY dead end"] and main_button(tab) == "Go back 1 bite"
  tab.click("Redo")
  expect status(tab)[0] == "Stuck jaw!"

  return_to_before(tab, "RAW")
  eat(tab, "war")
  expect tab.name_of(css("#picture")).ends_with("Teeth on its necklace: W R.")
  expect tried(tab) == ["LED needs a rarer word"]
}

test "a stuck jaw is marked even if it's left by Undo, and the jaw before it isn't" {
  tab = open_game()
  eat(tab, "raw led lady")
  tab.click("Undo")
  expect tried(tab) == ["LADY dead end"] and main_button(tab) == "Bite"
  tab.click("Undo")
  expect tried(tab) == ["LED"]
}

test "a tight jaw isn't marked, and a rarer word finishes with every pearl" {
  tab = open_game()
  eat(tab, "raw led lead")
  tab.click("Undo")
  expect tried(tab) == ["LEAD"]
  tab.click("Redo")
  eat(tab, "eyed")
  tab.click("See your necklace")
  expect tab.name_of(css("#keepsake")) == "Lagoon 1, 3 pearls: R W E L Y D"
}

test "a hint marks a dead end, and any word that leads there is warned of" {
  set_time_limit(120s)
  tab = open_game("/?meal=lagoon-3")
  eat(tab, "sea tea")
  tab.click("Undo")
  expect tried(tab) == ["TEA"]
  tab.click("Redo")
  tab.click("Hint")
  expect status(tab)[1] == "There are words to spell, but none that can finish this meal."
  expect main_button(tab) == "Go back 1 bite"
  tab.reload()
  expect main_button(tab) == "Go back 1 bite"
  tab.click("Undo")
  expect tried(tab) == ["TEA dead end"] and hint_pearl(tab) == "Missed"
  type_keys(tab, "eat")
  expect status(tab)[1].starts_with("EAT drops")
    and status(tab)[1].ends_with(". That's a dead end.")

  return_to_before(tab, "SEA")
  eat(tab, "tea")
  expect tried(tab) == []
  type_keys(tab, "sea")
  expect status(tab)[1].ends_with(". That's a dead end.")
  tab.click("Bite SEA")
  expect main_button(tab) == "Go back 1 bite"
}

test "a mark outlasts a visit to another meal, and two tabs agree on it" {
  set_time_limit(120s)
  tab = open_game("/?meal=lagoon-3")
  eat(tab, "yet say seat")
  tab.click("Go back 1 bite")
  expect tried(tab) == ["SEAT dead end"] and hint_pearl(tab) == "To do"
  tab.visit("/?meal=reef-1")
  eat(tab, "hem")
  tab.visit("/?meal=lagoon-3")
  expect tried(tab) == ["SEAT dead end"]

  other = open_game("/?meal=lagoon-3")
  expect tried(other) == ["SEAT dead end"]
  other.click("Redo")
  expect status(tab)[0] == "Stuck jaw!" and status(other)[0] == "Stuck jaw!"
}

test "a tab hears of a mark when nothing else has changed" {
  set_time_limit(120s)
  (tab, other) = (open_game("/?meal=lagoon-3"), open_game("/?meal=lagoon-3"))
  take_hint(tab)
  eat(tab, "sea tea")
  expect main_button(other) == "Bite"
  tab.click("Hint")
  expect main_button(other) == "Go back 1 bite"
  other.click("Undo")
  expect tried(tab) == ["TEA dead end"]
}

test "playing a finished meal again starts with no marks" {
  set_time_limit(120s)
  tab = open_game()
  eat(tab, "raw led lady")
  tab.click("Go back 2 bites")
  eat(tab, "led lead eyed")
  tab.click("See your necklace")
  tab.click("Play this again")
  tab.reload()
  eat(tab, "raw led")
  expect tried(tab) == [] and main_button(tab) == "Bite"
}

test "a saved mark isn't shown on a jaw that everyday words can finish" {
  // These are the dealt jaw, the one after RAW, and the one after LED too.
  jaws = "[[5,6,5,2,2,4],[5,5,5,1,1,4],[4,5,4,0,1,4],[],[-1]]"
  attempt = `{"name":{"waters":"lagoon","number":1},"bites":[[4,1,3],[2,3,0]],"is_hinted":false,`
    + `"trail":{"marked":`
    + jaws
    + "}}"
  tab = open_saved(attempt)
  tab.click("Undo")
  expect tried(tab) == ["LED needs a rarer word"] and main_button(tab) == "Bite"
  tab.click("Undo")
  expect tried(tab) == ["RAW"] and main_button(tab) == "Bite"
}

test "a jaw that needs a rarer word says so, unless it's tight or has a word to preview" {
  set_time_limit(120s)
  tab = open_game()
  eat(tab, "raw led")
  expect status(tab)[1].starts_with("The front teeth can spell")
  eat(tab, "lady")
  tab.click("Go back 2 bites")
  tab.click("Redo")
  expect status(tab)[1] == "This jaw needs a rarer word."
  type_keys(tab, "lea")
  expect status(tab)[1] == "This jaw needs a rarer word."
  type_keys(tab, "d")
  expect status(tab)[1].starts_with("LEAD drops")

  tab.press("enter")
  tab.click("Go back 2 bites")
  for _ in 0..2 { tab.click("Redo") }
  expect status(tab)[1] == "No everyday word fits, but 1 other does. Try plurals and endings."
}

test "a dead end says so, unless it's stuck" {
  set_time_limit(120s)
  tab = open_game("/?meal=lagoon-3")
  eat(tab, "sea tea task")
  stuck = status(tab)
  tab.click("Go back 2 bites")
  tab.click("Redo")
  expect status(tab)[1] == "This jaw is a dead end."
  tab.reload()
  expect status(tab)[1] == "This jaw is a dead end."
  tab.click("Redo")
  expect status(tab) == stuck and stuck[0] == "Stuck jaw!"
}

test "a jaw's mark takes the place of a newcomer's lesson" {
  tab = open_game("/?meal=wreck-37")
  eat(tab, "kite")
  expect status(tab)[1].starts_with("A tooth with no dots drops")
  take_hint(tab)
  expect status(tab)[1] == "This jaw is a dead end."
}
