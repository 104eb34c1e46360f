// Undo, Redo, the words so far and Tried here.
import test_tabs { css, role }
import ./browsing {
  eat, is_within, labeled_jaw, open_game, open_phone, return_to_before, status, tooth, tried,
  type_keys, words_so_far,
}

with test_tabs

test "Redo drops a half-spelled word, and is a bite like any other" {
  tab = open_game()
  expect tab.is_disabled("Redo")
  eat(tab, "lad lad draw reed")
  for _ in 0..2 { tab.click("Undo") }
  type_keys(tab, "re")
  tab.click("Redo")
  expect words_so_far(tab) == "LAD LAD DRAW" and tab.is_disabled("Bite")
  tab.click("Redo")
  expect status(tab)[0] == "Not a crumb left!" and tab.is_disabled("Redo")
}

test "the trail leads back and forth, and only the bites that stand make the necklace" {
  set_time_limit(120s)
  dealt = "D3R2 A3D3 L2E3 W1E1 R1Y1 E3D1"
  tab = open_game()
  eat(tab, "led dew deer")
  return_to_before(tab, "LED")
  expect labeled_jaw(tab) == dealt and tried(tab) == ["LED"]
  eat(tab, "lad")
  tab.click("Undo")
  expect tried(tab) == ["LAD", "LED"]

  tab.click(css(".tried button", text: "LED"))
  expect tab.is_visible("Bite LED") and labeled_jaw(tab) == dealt
  tab.press("enter")
  for _ in 0..2 { tab.click("Redo") }
  expect words_so_far(tab) == "LED DEW DEER" and tab.is_disabled("Redo")

  eat(tab, "lady")
  tab.click("See your necklace")
  expect tab.name_of(css("#keepsake")) == "Lagoon 1, 3 pearls: W D E E R L D Y"
  expect (tab.stored(:local, "necklaces") else "").contains(`"words":["LED","DEW","DEER","LADY"]`)
  tab.click("Play this again")
  expect tried(tab) == [] and tab.is_visible("Nothing yet.") and tab.is_disabled("Redo")
}

test "each of the words so far returns to just before its own bite" {
  tab = open_game()
  eat(tab, "lad lad dare")
  tab.click(css(".eaten li:nth-child(2) button"))
  expect words_so_far(tab) == "LAD" and labeled_jaw(tab) == "D2R2 A2D3 L1E3 W1E1 R1Y1 E3D1"
}

test "one word with different teeth is two bites, and each is listed once" {
  tab = open_game("/?meal=reef-1")
  for places in "245 265".words() {
    eat(tab, places)
    tab.click("Undo")
  }

  expect tried(tab) == ["HEM teeth 2 6 5", "HEM teeth 2 4 5"]
  tab.click(css(".tried li:nth-child(2) button"))
  expect tab.attribute(tooth(3), "aria-pressed") == "true"
  tab.click("Redo")
  with_sixth = labeled_jaw(tab)
  tab.click("Undo")
  expect tried(tab) == ["HEM teeth 2 6 5", "HEM teeth 2 4 5"]

  eat(tab, "hem")
  with_fourth = labeled_jaw(tab)
  tab.click("Undo")
  expect tried(tab) == ["HEM teeth 2 4 5", "HEM teeth 2 6 5"]
  tab.click("Redo")
  expect labeled_jaw(tab) == with_fourth and with_fourth != with_sixth
}

const openings = """
  DEFT DELI DIET EDIT FELT FILE FLED FLIT IDLE JILT LEFT LIED LIEF LIFE LIFT LITE TIDE TIED TILE
  """

test "on a phone, 19 tried bites and ten words so far are one tap away, and the teeth stay put" {
  set_time_limit(300s)
  tab = open_phone("/?meal=abyss-1", 360, 640)
  teeth = tab.bounding_boxes(css(".tooth"))
  expect teeth.all(box => box.width >= 32.0)
  for word in openings.words() {
    eat(tab, word.lower_ascii())
    tab.click("Undo")
  }

  for word in openings.words() {
    tab.click("Trail")
    expect tab.texts(css("dialog .tried button")).reversed().join(" ") == openings
    expect is_within(tab, css("dialog button"), 360.0, 640.0)
    expect not tab.overflows_horizontally(css("html"))
    tab.click(css("dialog .tried button", text: word))
    expect tab.count(role(:dialog)) == 0 and tab.is_visible("Bite {word}")
    expect tab.bounding_boxes(css(".tooth")) == teeth
  }

  tab.press("escape")
  route = "LIFT FIELD LIT JUDGE DEBT WAGON GAIN KID ADMIT UNLOCK"
  for word in route.words() {
    eat(tab, word.lower_ascii())
    expect tab.bounding_boxes(css(".tooth")) == teeth
  }

  tab.click("Trail")
  expect tab.texts(css("dialog .eaten button")).join(" ") == route
  expect is_within(tab, css("dialog button"), 360.0, 640.0)
  expect not tab.overflows_horizontally(css("html"))
  tab.click(css("dialog .eaten button", text: "UNLOCK"))
  expect tab.count(role(:dialog)) == 0 and status(tab)[0] == "Bite the shrimp with 6 letters"
}

test "Enter bites with a word that was pressed in the Trail sheet" {
  tab = open_phone("/", 360, 640)
  eat(tab, "led")
  tab.click("Undo")
  tab.click("Trail")
  tab.click(css("dialog .tried button"))
  tab.press("enter")
  expect tab.count(role(:dialog)) == 0 and status(tab)[0] == "Bite the cod with 3 letters"
}

test "a double tap in the Trail sheet doesn't also press the button that was under it" {
  tab = open_phone("/", 360, 640)
  eat(tab, "led")
  tab.click("Undo")
  tab.click("Trail")
  expect tab.bounding_box(css("dialog .tried button"))
    .overlaps(tab.bounding_box(css(".moves .primary")))
  tab.double_click(css("dialog .tried button"))
  expect tab.is_visible("Bite LED")
}
