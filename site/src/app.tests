// The game as a whole. README.md says where each subject is tested.
import test_tabs { css }
import ./browsing { eat, open_game, tooth }

with test_tabs

test "the page fits a phone, a phone on its side and a tablet" {
  tab = open_game("/?meal=abyss-1")
  (width, height) = each((360, 640), (800, 380), (820, 1100))
  tab.resize(width, height)
  expect not tab.overflows_horizontally(css("html"))
    and not tab.overflows_horizontally(css(".panel"))
  stage = tab.bounding_box(css("#stage"))
  expect stage.y + stage.height <= F64(height) + 1.0
  expect not tab.bounding_boxes(css(".panel")).any(panel => panel.overlaps(stage))
  expect tab.bounding_box(tooth(0)).width >= 32.0
}

test "the teeth are big enough to tap on a small phone that's on its side" {
  tab = open_game("/?meal=abyss-1")
  tab.resize(667, 375)
  expect tab.bounding_box(tooth(0)).width >= 32.0
}

test "in a window of any shape, the teeth can be tapped and no panel covers them" {
  set_time_limit(180s)

  // Abyss 24 has the most rows and columns that a jaw can.
  tab = open_game("/?meal=abyss-24")
  for width in [320, 400, 480, 543, 544, 600, 700, 783, 784, 900, 1300] {
    for height in [280, 360, 450, 560, 700] {
      tab.resize(width, height)
      stage = tab.bounding_box(css("#stage"))
      expect tab.bounding_box(tooth(0)).width >= 32.0
      expect not tab.bounding_boxes(css(".panel")).any(panel => panel.overlaps(stage))
      expect not tab.overflows_horizontally(css("html"))
        and not tab.overflows_horizontally(css(".panel"))
    }
  }
}

test "random clicks, keys and reloads break nothing" {
  set_time_limit(120s)
  tab = open_game()
  eat(tab, "war aye")
  tab.run_random_steps(60)
}

test "on a phone, each count in the header is much nearer its own goal than the next" {
  set_time_limit(120s)
  tab = open_game("/?meal=abyss-1")
  eat(tab, "lift field lit judge debt wagon gain kid admit unlock")
  expect tab.texts(css("header .pearl small")) == ["10/10", "4/4"]
  for width in [320, 360, 412, 700] {
    tab.resize(width, 900)
    pearls = tab.bounding_boxes(css("header .pearl"))
    goals = tab.bounding_boxes(css("header .pearl .goal"))
    for at, count in tab.bounding_boxes(css("header .pearl small")) {
      from_own = count.x - (goals[at].x + goals[at].width)
      to_next = pearls[at + 1].x - (count.x + count.width)
      expect 0.0 < 3.0 * from_own <= to_next
    }

    // No goal has had to wrap.
    expect goals.all(goal => goal.height < 24.0) and not tab.overflows_horizontally(css(".panel"))
  }
}
