// Moves back and forth along the trail.
import test_tabs { BrowserTab, css, open_blank_tab }
import ./browsing { eat, labeled_jaw, open_game, status, type_keys }

with test_tabs

fn words_so_far(tab: BrowserTab) -> Text { tab.texts(css(".eaten li")).join(" ") }

test "Redo drops a half-spelled word, and is a bite like any other" {
  tab = open_game()
  expect tab.is_disabled("Redo")
  eat(tab, "lad lad draw reed")
  for _ in 0..2 { tab.click("Undo") }
  type_keys(tab, "re")
  tab.click("Redo")
  expect words_so_far(tab) == "LAD LAD DRAW" and tab.is_disabled("Bite")
  tab.click("Redo")
  expect status(tab)[0] == "Not a crumb left!" and tab.is_disabled("Redo")
}

test "a game that was saved before the trail can be undone and redone" {
  tab = open_blank_tab()
  tab.set_frame_rate(4)
  attempt = `{"name":{"waters":"lagoon","number":1},"bites":[[4,1,3],[2,3,0]],"is_hinted":true}`
  tab.store(:local, "attempts", `{"all":[` + attempt + "]}")
  tab.visit("/")
  expect words_so_far(tab) == "RAW LED" and labeled_jaw(tab) == "D2R2 A2D3 L1E3 - Y1 E3D1"
  for button in ["Undo", "Undo", "Redo", "Redo"] { tab.click(button) }
  expect words_so_far(tab) == "RAW LED" and labeled_jaw(tab) == "D2R2 A2D3 L1E3 - Y1 E3D1"
  expect tab.texts(css(".pearl"))[2] == "Missed: Take no hints"
}

test "a necklace leads back to an attempt that has only a trail, and doesn't call it a new one" {
  set_time_limit(120s)
  tab = open_game()
  eat(tab, "lad lad dare reed")
  for _ in 0..4 { tab.click("Undo") }
  tab.click("Necklaces")
  tab.click("Lagoon 1, 2 pearls: L D A R")
  tab.click("Go on with this meal")
  tab.click("Redo")
  expect words_so_far(tab) == "LAD"
}
