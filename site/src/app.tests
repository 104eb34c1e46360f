import test_tabs { css }
import ./browsing { columns, eat, open_game, status, tooth, type_keys, words_so_far }

with test_tabs

const fresh_jaw: List<Text> = [
  "D 3, then R 2", "A 3, then D 3", "L 2, then E 3", "gold W 1, then E 1", "R 1, then Y 1",
  "E 3, then D 1",
]

test "clicked teeth spell a word, and the bite wears just those" {
  tab = open_game()
  expect columns(tab) == fresh_jaw
  for column in [2, 1, 3] { tab.click(tooth(column)) }
  expect tab.attribute(tooth(2), "aria-pressed") == "true"
  expect tab.attribute(tooth(0), "aria-pressed") == "false"
  tab.click("Bite LAW")
  expect columns(tab)
    == ["D 3, then R 2", "A 2, then D 3", "L 1, then E 3", "E 1", "R 1, then Y 1", "E 3, then D 1"]

  tab.click("Undo")
  expect columns(tab) == fresh_jaw and tab.is_disabled("Undo")
}

test "mistakes are explained, and wear nothing" {
  tab = open_game()
  type_keys(tab, "y")
  expect status(tab)[1] == "There's no Y in the front row."
  type_keys(tab, "dd")
  expect status(tab)[1] == "Every D in the front row is already in the word."
  tab.press("enter")
  expect status(tab)[1] == "This snack needs 2 more letters."
  type_keys(tab, "lwa")
  expect status(tab)[1] == "That's all the letters this snack takes."
  tab.press("enter")
  expect status(tab)[1] == "The shark doesn't know DLW. No tooth was worn."
  expect columns(tab) == fresh_jaw
}

test "Backspace, Erase and Escape shorten the word, and a digit picks a column" {
  tab = open_game()
  type_keys(tab, "561")
  expect tab.is_visible("Bite RED")
  tab.press("backspace")
  expect tab.is_visible("Bite RE")
  tab.click("Erase")
  expect tab.is_visible("Bite R")
  type_keys(tab, "a")
  tab.press("escape")
  expect tab.is_disabled("Bite")
}

test "Enter bites, even if a tooth or Undo was the last thing clicked" {
  tab = open_game()
  for column in [2, 1, 3] { tab.click(tooth(column)) }
  tab.press("enter")
  eat(tab, "red")
  tab.click("Undo")
  eat(tab, "lad")
  expect columns(tab)[2] == "E 3" and columns(tab)[3] == "E 1"
}

test "a browser's own shortcut spells nothing" {
  tab = open_game()
  tab.press("ctrl+a")
  expect tab.is_disabled("Bite")
}

test "each bite brings the next snack" {
  tab = open_game()
  expect status(tab)[0] == "Bite the eel with 3 letters"
  eat(tab, "law red")
  expect status(tab)[0] == "Bite the boot with 4 letters"
  expect tab.name_of(css("#picture")).contains("Snacks to come: boot 4, tuna 4.")
}

test "a stuck jaw is announced with the bite that causes it, and there's a way back" {
  tab = open_game()
  eat(tab, "war aye")
  expect status(tab)[0] == "Bite the boot with 4 letters"
  eat(tab, "dale")
  expect status(tab) == ["Stuck jaw!", "The front teeth spell no 4-letter word for the tuna."]
  expect columns(tab) == ["D 2, then R 2", "D 3", "L 1, then E 3", "Gap", "Gap", "E 2, then D 1"]
  expect tab.is_disabled("Hint")

  // AYE was already the mistake, so taking back DALE alone wouldn't help.
  tab.click("Go back 2 bites")
  expect status(tab)[0] == "Bite the cod with 3 letters"
  expect columns(tab)[4] == "Y 1"
}

test "typing on a stuck jaw doesn't hide the announcement or the way back" {
  tab = open_game()
  eat(tab, "war aye dale")
  type_keys(tab, "led")
  expect status(tab) == ["Stuck jaw!", "The front teeth spell no 4-letter word for the tuna."]
  expect tab.is_visible("Go back 2 bites")
}

test "the page counts the words that fit" {
  tab = open_game()
  eat(tab, "war aye")

  // They're DALE, DEAL, LADE and LEAD.
  expect status(tab)[1] == "The front teeth can spell 4 words of that length."
}

test "each hint gives another letter" {
  tab = open_game()
  tab.click("Hint")
  expect status(tab)[1] == "Try a word that starts with W."
  tab.click("Hint")
  expect tab.is_visible("Bite WE")
  tab.click("Hint")
  tab.click("Hint")
  expect status(tab)[1] == "Try WED."
  tab.press("enter")
  expect status(tab)[0] == "Bite the cod with 3 letters"
}

test "a hint admits it when no word can finish the meal" {
  tab = open_game()
  eat(tab, "war aye")
  tab.click("Hint")
  expect status(tab)[1] == "There are words to spell, but none that can finish this meal."
  tab.click("Go back 1 bite")
  expect status(tab)[0] == "Bite the cod with 3 letters" and tab.is_disabled("Bite")
}

test "the goals and the list of words follow the bites" {
  tab = open_game()
  eat(tab, "lad war")
  expect tab.texts(css(".pearl"))
    == ["To do: Eat every snack 2/4", "Earned: Shed the gold 1/1", "To do: Take no hints"]
  expect words_so_far(tab) == "LAD WAR"
}

test "a whole word says what it would do to the jaw" {
  tab = open_game()
  type_keys(tab, "lad")
  expect status(tab)[1] == "LAD drops no teeth."
  tab.press("escape")
  type_keys(tab, "raw")
  expect status(tab)[1] == "RAW drops R and W, bringing up Y and E."
  tab.press("enter")
  type_keys(tab, "dye")
  expect status(tab)[1] == "DYE drops Y and E, and leaves 2 gaps."

  // The other E has dots to spare.
  tab.click(tooth(5))
  expect status(tab)[1] == "DYE drops Y, and leaves 1 gap."
}

test "a newcomer is told what to do, and can read the rules" {
  tab = open_game()
  expect status(tab)[1].starts_with("Tap or type the big front teeth")
  tab.click("How to play")
  expect tab.is_visible("Every tooth you use loses one dot.")
  expect tab.is_visible("Follow your trail.") and tab.is_visible("Mind the marks.")
  tab.click("Close")
  eat(tab, "lad")
  expect status(tab)[1].starts_with("A tooth with no dots drops")
}

test "the page fits a phone, a phone on its side and a tablet" {
  tab = open_game("/?meal=abyss-1")
  (width, height) = each((360, 640), (800, 380), (820, 1100))
  tab.resize(width, height)
  expect not tab.overflows_horizontally(css("html"))
    and not tab.overflows_horizontally(css(".panel"))
  stage = tab.bounding_box(css("#stage"))
  expect stage.y + stage.height <= F64(height) + 1.0
  expect not tab.bounding_boxes(css(".panel")).any(panel => panel.overlaps(stage))
  expect tab.bounding_box(tooth(0)).width >= 32.0
}

test "the teeth are big enough to tap on a small phone that's on its side" {
  tab = open_game("/?meal=abyss-1")
  tab.resize(667, 375)
  expect tab.bounding_box(tooth(0)).width >= 32.0
}

test "in a window of any shape, the teeth can be tapped and no panel covers them" {
  set_time_limit(180s)

  // Abyss 24 has the most rows and columns that a jaw can.
  tab = open_game("/?meal=abyss-24")
  for width in [320, 400, 480, 543, 544, 600, 700, 783, 784, 900, 1300] {
    for height in [280, 360, 450, 560, 700] {
      tab.resize(width, height)
      stage = tab.bounding_box(css("#stage"))
      expect tab.bounding_box(tooth(0)).width >= 32.0
      expect not tab.bounding_boxes(css(".panel")).any(panel => panel.overlaps(stage))
      expect not tab.overflows_horizontally(css("html"))
        and not tab.overflows_horizontally(css(".panel"))
    }
  }
}

test "a double click on Bite doesn't also take back the bite that got stuck" {
  tab = open_game()
  eat(tab, "war aye")
  type_keys(tab, "dale")
  tab.double_click("Bite DALE")
  expect status(tab)[0] == "Stuck jaw!"
}

test "tapping a spare tooth says why it can't be used" {
  tab = open_game()
  stage = tab.bounding_box(css("#stage"))
  tab.point_at(css("#stage"), stage.width * 0.43, stage.height * 0.81)
  tab.pointer_down()
  tab.pointer_up()
  expect status(tab)[1] == "Spares can't be used until the teeth above them drop."
  expect tab.is_disabled("Bite")
}

test "random clicks, keys and reloads break nothing" {
  set_time_limit(120s)
  tab = open_game()
  eat(tab, "war aye")
  tab.run_random_steps(60)
}

test "a hint says so when some gold can no longer be shed" {
  // This meal's K has three dots, and after these two words there are only two snacks left.
  tab = open_game("/?meal=lagoon-3")
  eat(tab, "yet sat")
  tab.click("Hint")
  expect status(tab)[1].ends_with(". Some gold is out of reach now.")
}

test "on a phone, each count in the header is much nearer its own goal than the next" {
  set_time_limit(120s)
  tab = open_game("/?meal=abyss-1")
  eat(tab, "lift field lit judge debt wagon gain kid admit unlock")
  expect tab.texts(css("header .pearl small")) == ["10/10", "4/4"]
  for width in [320, 360, 412, 700] {
    tab.resize(width, 900)
    pearls = tab.bounding_boxes(css("header .pearl"))
    goals = tab.bounding_boxes(css("header .pearl .goal"))
    for at, count in tab.bounding_boxes(css("header .pearl small")) {
      from_own = count.x - (goals[at].x + goals[at].width)
      to_next = pearls[at + 1].x - (count.x + count.width)
      expect 0.0 < 3.0 * from_own <= to_next
    }

    // No goal has had to wrap.
    expect goals.all(goal => goal.height < 24.0) and not tab.overflows_horizontally(css(".panel"))
  }
}
