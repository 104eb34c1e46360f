// Moves back and forth along the trail.
import test_tabs { css }
import ./browsing {
  eat, hint_pearl, labeled_jaw, open_game, open_saved, return_to_before, status, tooth, tried,
  type_keys, words_so_far,
}

with test_tabs

test "Redo drops a half-spelled word, and is a bite like any other" {
  tab = open_game()
  expect tab.is_disabled("Redo")
  eat(tab, "lad lad draw reed")
  for _ in 0..2 { tab.click("Undo") }
  type_keys(tab, "re")
  tab.click("Redo")
  expect words_so_far(tab) == "LAD LAD DRAW" and tab.is_disabled("Bite")
  tab.click("Redo")
  expect status(tab)[0] == "Not a crumb left!" and tab.is_disabled("Redo")
}

test "a game that was saved before the trail can be undone and redone" {
  attempt = `{"name":{"waters":"lagoon","number":1},"bites":[[4,1,3],[2,3,0]],"is_hinted":true}`
  tab = open_saved(attempt)
  expect words_so_far(tab) == "RAW LED" and labeled_jaw(tab) == "D2R2 A2D3 L1E3 - Y1 E3D1"
  for word in ["LED", "RAW"] {
    tab.click("Undo")
    expect tried(tab) == [word]
  }

  for _ in 0..2 { tab.click("Redo") }
  expect words_so_far(tab) == "RAW LED" and labeled_jaw(tab) == "D2R2 A2D3 L1E3 - Y1 E3D1"
  expect hint_pearl(tab) == "Missed"
}

test "a necklace leads back to an attempt that has only a trail, and doesn't call it a new one" {
  set_time_limit(120s)
  tab = open_game()
  eat(tab, "lad lad dare reed")
  for _ in 0..4 { tab.click("Undo") }
  tab.click("Necklaces")
  tab.click("Lagoon 1, 2 pearls: L D A R")
  tab.click("Go on with this meal")
  tab.click("Redo")
  expect words_so_far(tab) == "LAD"
}

test "the trail leads back and forth, and only the bites that stand make the necklace" {
  set_time_limit(120s)
  dealt = "D3R2 A3D3 L2E3 W1E1 R1Y1 E3D1"
  tab = open_game()
  eat(tab, "led dew deer")
  return_to_before(tab, "LED")
  expect labeled_jaw(tab) == dealt and tried(tab) == ["LED"]
  eat(tab, "lad")
  tab.click("Undo")
  expect tried(tab) == ["LAD", "LED"]

  tab.click(css(".tried button", text: "LED"))
  expect tab.is_visible("Bite LED") and labeled_jaw(tab) == dealt
  tab.press("enter")
  for _ in 0..2 { tab.click("Redo") }
  expect words_so_far(tab) == "LED DEW DEER" and tab.is_disabled("Redo")

  eat(tab, "lady")
  tab.click("See your necklace")
  expect tab.name_of(css("#keepsake")) == "Lagoon 1, 3 pearls: W D E E R L D Y"
  expect (tab.stored(:local, "necklaces") else "").contains(`"words":["LED","DEW","DEER","LADY"]`)
  tab.click("Play this again")
  expect tried(tab) == [] and tab.is_visible("Nothing yet.") and tab.is_disabled("Redo")
}

test "each of the words so far returns to just before its own bite" {
  tab = open_game()
  eat(tab, "lad lad dare")
  tab.click(css(".eaten li:nth-child(2) button"))
  expect words_so_far(tab) == "LAD" and labeled_jaw(tab) == "D2R2 A2D3 L1E3 W1E1 R1Y1 E3D1"
}

test "one word with different teeth is two bites, and each is listed once" {
  tab = open_game("/?meal=reef-1")
  for places in "245 265".words() {
    eat(tab, places)
    tab.click("Undo")
  }

  expect tried(tab) == ["HEM teeth 2 6 5", "HEM teeth 2 4 5"]
  tab.click(css(".tried li:nth-child(2) button"))
  expect tab.attribute(tooth(3), "aria-pressed") == "true"
  tab.click("Redo")
  with_sixth = labeled_jaw(tab)
  tab.click("Undo")
  expect tried(tab) == ["HEM teeth 2 6 5", "HEM teeth 2 4 5"]

  eat(tab, "hem")
  with_fourth = labeled_jaw(tab)
  tab.click("Undo")
  expect tried(tab) == ["HEM teeth 2 4 5", "HEM teeth 2 6 5"]
  tab.click("Redo")
  expect labeled_jaw(tab) == with_fourth and with_fourth != with_sixth
}
