// The trail in a small window.
import test_tabs { BrowserTab, css, role }
import ./browsing { clear, eat, open_game, status, type_keys, unfinished }

with test_tabs

const openings = """
  DEFT DELI DIET EDIT FELT FILE FLED FLIT IDLE JILT LEFT LIED LIEF LIFE LIFT LITE TIDE TIED TILE
  """

fn open_phone(address: Str, width: Int, height: Int) -> BrowserTab {
  tab = open_game(address)
  tab.set_reduced_motion(true)
  tab.resize(width, height)
  tab
}

fn is_within(tab: BrowserTab, target: Str, width: F64, height: F64) -> Bool {
  tab.bounding_boxes(target).all(box => {
    0.0 <= box.x and box.x + box.width <= width and 0.0 <= box.y and box.y + box.height <= height
  })
}

test "19 tried bites and ten words so far are one tap away, and the teeth stay put" {
  set_time_limit(300s)
  tab = open_phone("/?meal=abyss-1", 360, 640)
  teeth = tab.bounding_boxes(css(".tooth"))
  expect teeth.all(box => box.width >= 32.0)
  for word in openings.words() {
    eat(tab, word.lower_ascii())
    tab.click("Undo")
  }

  for word in openings.words() {
    tab.click("Trail")
    expect tab.texts(css("dialog .tried button")).reversed().join(" ") == openings
    expect is_within(tab, css("dialog button"), 360.0, 640.0)
    expect not tab.overflows_horizontally(css("html"))
    tab.click(css("dialog .tried button", text: word))
    expect tab.count(role(:dialog)) == 0 and tab.is_visible("Bite {word}")
    expect tab.bounding_boxes(css(".tooth")) == teeth
  }

  tab.press("escape")
  route = "LIFT FIELD LIT JUDGE DEBT WAGON GAIN KID ADMIT UNLOCK"
  for word in route.words() {
    eat(tab, word.lower_ascii())
    expect tab.bounding_boxes(css(".tooth")) == teeth
  }

  tab.click("Trail")
  expect tab.texts(css("dialog .eaten button")).join(" ") == route
  expect is_within(tab, css("dialog button"), 360.0, 640.0)
  expect not tab.overflows_horizontally(css("html"))
  tab.click(css("dialog .eaten button", text: "UNLOCK"))
  expect tab.count(role(:dialog)) == 0 and status(tab)[0] == "Bite the shrimp with 6 letters"
}

test "Enter bites with a word that was pressed in the sheet" {
  tab = open_phone("/", 360, 640)
  eat(tab, "led")
  tab.click("Undo")
  tab.click("Trail")
  tab.click(css("dialog .tried button"))
  tab.press("enter")
  expect tab.count(role(:dialog)) == 0 and status(tab)[0] == "Bite the cod with 3 letters"
}

test "a double tap in the sheet doesn't also press the button that was under it" {
  tab = open_phone("/", 360, 640)
  eat(tab, "led")
  tab.click("Undo")
  tab.click("Trail")
  expect tab.bounding_box(css("dialog .tried button"))
    .overlaps(tab.bounding_box(css(".moves .primary")))
  tab.double_click(css("dialog .tried button"))
  expect tab.is_visible("Bite LED")
}

test "a tight jaw's notice and a long warning fit a phone, and don't move the teeth" {
  set_time_limit(120s)
  (width, height) = each((320, 640), (360, 640), (568, 360))
  tab = open_phone("/?meal=wreck-6", width, height)
  teeth = tab.bounding_boxes(css(".tooth"))
  eat(tab, "3521 435 17265 1253")
  expect status(tab)[1].starts_with("No everyday word fits")
  expect tab.bounding_boxes(css(".tooth")) == teeth

  tab.click("Go back 1 bite")
  type_keys(tab, "1253")
  expect status(tab)[1].starts_with("SERA drops S, E, R and A, bringing up")
    and status(tab)[1].ends_with(", and leaves 1 gap. That needs a rarer word.")
  expect tab.bounding_boxes(css(".tooth")) == teeth
  expect is_within(tab, css(".moves button, .open-trail"), F64(width), F64(height))
}

test "ten unfinished meals can be reached, and an older one moves up when there's room" {
  set_time_limit(300s)
  tab = open_phone("/", 360, 640)
  for at, word in "wed now yak tax van kid ivy saw far yak dew".words().list() {
    tab.visit("/?meal=lagoon-{at + 1}")
    eat(tab, word)
  }

  tab.click("Meals")
  expect unfinished(tab) == [11, 10, 9, 8, 7, 6, 5, 4, 3, 2].map(n => "Lagoon {n} 1 of 4 snacks")
  for row in 1..=10 {
    tab.click("Clear Lagoon {12 - row}")
    expect tab.is_visible("Clear Lagoon {12 - row}?")
    tab.click("Keep")
    expect is_within(tab, css(".unfinished li:nth-child({row}) button"), 360.0, 640.0)
    expect not tab.overflows_horizontally(css("html"))
    expect not tab.overflows_horizontally(role(:dialog, "Meals"))
  }

  clear(tab, "Lagoon 5")
  expect unfinished(tab) == [11, 10, 9, 8, 7, 6, 4, 3, 2, 1].map(n => "Lagoon {n} 1 of 4 snacks")
  tab.click("Lagoon 1 1 of 4 snacks")
  tab.click("Trail")
  expect tab.texts(css("dialog .eaten button")) == ["WED"]
}

test "a double tap on Clear or Keep doesn't also choose the meal that was under it" {
  tab = open_phone("/?meal=lagoon-3", 360, 640)
  eat(tab, "yet")
  for button in ["Meals", "Clear Lagoon 3"] { tab.click(button) }
  answer = each("Clear", "Keep")
  pressed = tab.bounding_box(answer)
  expect tab.bounding_boxes(css(".waters button")).any(box => box.overlaps(pressed))
  tab.double_click(answer)
  expect tab.is_visible("Where to eat?") and tab.address() == "/?meal=lagoon-3"
}
