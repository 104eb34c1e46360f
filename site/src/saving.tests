// What comes back after a reload, and how saves from older versions open. Two tabs are tested in
// tabs.tests, and refused saves in full_storage.tests.
import test_tabs
import ./browsing {
  columns, eat, hint_pearl, labeled_jaw, main_button, open_game, open_saved, status, take_hint,
  tried, type_keys, unfinished, words_so_far,
}

with test_tabs

test "a reload keeps the bites, the hint and a stuck jaw's way back" {
  tab = open_game()
  take_hint(tab)
  eat(tab, "war aye dale")
  tab.reload()
  expect status(tab)[0] == "Stuck jaw!" and tab.is_visible("Go back 2 bites")
  expect hint_pearl(tab) == "Missed"
  tab.click("Undo")
  tab.reload()
  expect words_so_far(tab) == "WAR AYE"
}

test "the sound stays off once it's turned off" {
  tab = open_game()
  tab.click("Sound is on")
  tab.reload()
  expect tab.is_visible("Sound is off")
}

test "a broken link or broken storage opens the first meal" {
  tab = open_game("/?meal={each("reef-0", "pond-1", "reef", "reef-99999999999999999999")}")
  expect tab.is_visible("Lagoon 1")
  tab.store(:local, "attempts", "[1, 2")
  tab.store(:local, "necklaces", "7")
  tab.reload()
  expect tab.is_visible("Lagoon 1")
}

test "what the first version saved still opens" {
  attempt = `{"name":{"waters":"abyss","number":1},"bites":[[0,4,6,3]],"is_hinted":true}`
  souvenir = `{"name":{"waters":"lagoon","number":1},"necklace":[76,68,65,82],`
    + `"words":["LAD","LAD","DARE","REED"],"has_all_gold":false,"is_unaided":true}`
  tab = open_saved(attempt, souvenir: souvenir)
  expect tab.is_visible("Abyss 1") and words_so_far(tab) == "TIDE"
  expect hint_pearl(tab) == "Missed"
  tab.click("Necklaces")
  expect tab.is_visible("Lagoon 1, 2 pearls: L D A R")
}

test "a game that was saved before the trail can be undone and redone" {
  attempt = `{"name":{"waters":"lagoon","number":1},"bites":[[4,1,3],[2,3,0]],"is_hinted":true}`
  tab = open_saved(attempt)
  expect words_so_far(tab) == "RAW LED" and labeled_jaw(tab) == "D2R2 A2D3 L1E3 - Y1 E3D1"
  for word in ["LED", "RAW"] {
    tab.click("Undo")
    expect tried(tab) == [word]
  }

  for _ in 0..2 { tab.click("Redo") }
  expect words_so_far(tab) == "RAW LED" and labeled_jaw(tab) == "D2R2 A2D3 L1E3 - Y1 E3D1"
  expect hint_pearl(tab) == "Missed"
}

// The bite is COCK.
const coarse_abyss = `{"name":{"waters":"abyss","number":28},"bites":[[0,1,4,6]],"is_hinted":false}`

test "a meal that was saved with a coarse first bite opens with no bites" {
  tab = open_saved(coarse_abyss)
  expect tab.is_visible("Abyss 28") and tab.is_disabled("Undo")
  expect columns(tab)[0].starts_with("C 2,")
}

test "a meal that opened before a coarse bite keeps its word when another tab saves" {
  set_time_limit(120s)
  tab = open_saved(coarse_abyss)
  type_keys(tab, "loc")
  eat(open_game("/?meal=lagoon-2"), "now")
  expect main_button(tab) == "Bite LOC"
}

test "a meal that was finished with a coarse word opens before it, and keeps its necklace" {
  name = `{"waters":"wreck","number":52}`
  bites = "[[6,4,3,2],[6,4,3],[6,4,2,5,1],[3,4,6,2],[3,4,5,0],[3,1,4,5,0],[2,5,1],[0,1,2,5,6]]"
  souvenir = `{"name":`
    + name
    + `,"necklace":[76,65,87,78,67,72,79,67,75,84,87,82],`
    + `"words":["LAWN","LAW","RANCH","WORN","COCK","CHOCK","WET","POWER"],`
    + `"has_all_gold":true,"is_unaided":true}`
  attempt = `{"name":` + name + `,"bites":` + bites + `,"is_hinted":false}`
  tab = open_saved(attempt, souvenir: souvenir)
  expect words_so_far(tab) == "LAWN LAW RANCH WORN"
  tab.click("Meals")
  expect unfinished(tab) == ["Wreck 52 4 of 8 snacks"]
  tab.click("Close")
  tab.click("Undo")
  tab.click("Necklaces")
  expect tab.is_visible("Wreck 52, 3 pearls: L A W N C H O C K T W R")
  expect tab.stored(:local, "necklaces") == `{"souvenirs":[` + souvenir + "]}"
}

test "a meal that's dealt differently now keeps its necklace, and the bites that still fit" {
  name = `{"waters":"reef","number":16}`
  bites = "[[4,2,5],[0,2,1,5],[0,4,2,1],[3,1,6],[5,4,3,0],[6,0,1,3,5]]"
  souvenir = `{"name":`
    + name
    + `,"necklace":[83,87,65,78,75,71,65,78,73,69],`
    + `"words":["WAG","SANG","SWAN","INK","GAIN","UNTIE"],"has_all_gold":true,"is_unaided":true}`
  attempt = `{"name":` + name + `,"bites":` + bites + `,"is_hinted":false}`
  tab = open_saved(attempt, souvenir: souvenir)
  expect tab.is_visible("Reef 16") and tab.is_disabled("Undo")
  tab.click("Hint")
  tab.click("Necklaces")
  expect tab.is_visible("Reef 16, 3 pearls: S W A N K G A N I E")
  expect tab.stored(:local, "necklaces") == `{"souvenirs":[` + souvenir + "]}"
}
