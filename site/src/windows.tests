// How the page fits windows of any size. The lists on a phone are tested with their own subjects.
import test_tabs { css }
import ./browsing { eat, is_within, open_game, open_phone, status, tooth, type_keys }

with test_tabs

test "the page fits a phone, a phone on its side and a tablet" {
  tab = open_game("/?meal=abyss-1")
  (width, height) = each((360, 640), (800, 380), (820, 1100))
  tab.resize(width, height)
  expect not tab.overflows_horizontally(css("html"))
    and not tab.overflows_horizontally(css(".panel"))
  stage = tab.bounding_box(css("#stage"))
  expect stage.y + stage.height <= F64(height) + 1.0
  expect not tab.bounding_boxes(css(".panel")).any(panel => panel.overlaps(stage))
  expect tab.bounding_box(tooth(0)).width >= 32.0
}

test "the teeth are big enough to tap on a small phone that's on its side" {
  tab = open_game("/?meal=abyss-1")
  tab.resize(667, 375)
  expect tab.bounding_box(tooth(0)).width >= 32.0
}

test "in a window of any shape, the teeth can be tapped and no panel covers them" {
  set_time_limit(180s)

  // Abyss 24 has the most rows and columns that a jaw can.
  tab = open_game("/?meal=abyss-24")
  for width in [320, 400, 480, 543, 544, 600, 700, 783, 784, 900, 1300] {
    for height in [280, 360, 450, 560, 700] {
      tab.resize(width, height)
      stage = tab.bounding_box(css("#stage"))
      expect tab.bounding_box(tooth(0)).width >= 32.0
      expect not tab.bounding_boxes(css(".panel")).any(panel => panel.overlaps(stage))
      expect not tab.overflows_horizontally(css("html"))
        and not tab.overflows_horizontally(css(".panel"))
    }
  }
}

test "on a phone, each count in the header is much nearer its own goal than the next" {
  set_time_limit(120s)
  tab = open_game("/?meal=abyss-1")
  eat(tab, "lift field lit judge debt wagon gain kid admit unlock")
  expect tab.texts(css("header .pearl small")) == ["10/10", "4/4"]
  for width in [320, 360, 412, 700] {
    tab.resize(width, 900)
    pearls = tab.bounding_boxes(css("header .pearl"))
    goals = tab.bounding_boxes(css("header .pearl .goal"))
    for at, count in tab.bounding_boxes(css("header .pearl small")) {
      from_own = count.x - (goals[at].x + goals[at].width)
      to_next = pearls[at + 1].x - (count.x + count.width)
      expect 0.0 < 3.0 * from_own <= to_next
    }

    // No goal has had to wrap.
    expect goals.all(goal => goal.height < 24.0) and not tab.overflows_horizontally(css(".panel"))
  }
}

test "a tight jaw's notice and a long warning fit a phone, and don't move the teeth" {
  set_time_limit(120s)
  (width, height) = each((320, 640), (360, 640), (568, 360))
  tab = open_phone("/?meal=wreck-6", width, height)
  teeth = tab.bounding_boxes(css(".tooth"))
  eat(tab, "3521 435 17265 1253")
  expect status(tab)[1].starts_with("No everyday word fits")
  expect tab.bounding_boxes(css(".tooth")) == teeth

  tab.click("Go back 1 bite")
  type_keys(tab, "1253")
  expect status(tab)[1].starts_with("SERA drops S, E, R and A, bringing up")
    and status(tab)[1].ends_with(", and leaves 1 gap. That needs a rarer word.")
  expect tab.bounding_boxes(css(".tooth")) == teeth
  expect is_within(tab, css(".moves button, .open-trail"), F64(width), F64(height))
}
