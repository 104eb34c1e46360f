// Looks for ways for two tabs to lose bites, a hint or a necklace.
import random
import test_tabs
import ./browsing { eat, open_game, open_saved, progress, take_hint, type_keys }

with test_tabs

test "a tab that was left open doesn't wipe the bites and the hint of another" {
  set_time_limit(120s)
  (left_open, played) = (open_game(), open_game())
  take_hint(played)
  eat(played, "lad lad")
  take_hint(left_open)
  played.reload()
  expect progress(played) == ("LAD LAD", true)
}

const plain_route: List<Text> = ["LAD", "LAD", "DARE", "REED"]

type Step = bite | undo | hint | reload | leave_and_return | play_again

test "whichever tab takes each step, both show the meal as one tab would" {
  set_time_limit(180s)
  var rng = random.new(each(1..=2)), eaten = 0, is_hinted = false, taken = Set<Step>()
  tabs = [open_game("/?meal=lagoon-1"), open_game("/?meal=lagoon-1")]
  while taken.size < Step.all.size {
    tab = tabs[rng.below(2)]
    step: Step = if rng.chance(0.4) { :bite } else { Step.all[rng.below(Step.all.size)] }
    is_finished = eaten == plain_route.size
    match step {
      :bite if not is_finished => {
        eat(tab, plain_route[eaten])
        eaten += 1
        if eaten == plain_route.size {
          tab.click("See your necklace")
          tab.click("Close")
        }
      }
      :undo if eaten > 0 => {
        tab.click("Undo")
        eaten -= 1
      }
      :hint if not is_finished => {
        take_hint(tab)
        is_hinted = true
      }
      :reload => tab.reload()
      :leave_and_return => {
        tab.visit("/?meal=reef-1")
        take_hint(tab)
        tab.back()
      }
      :play_again if is_finished => {
        tab.click("See your necklace")
        tab.click("Play this again")
        (eaten, is_hinted) = (0, false)
      }
      else => continue
    }

    taken.add(step)
    for shown in tabs {
      expect progress(shown) == (plain_route[..eaten].join(" "), is_hinted)
    }
  }
}

test "a move in another meal leaves a tab's word and its dialog alone" {
  set_time_limit(120s)
  (spelling, other) = (open_game(), open_game("/?meal=lagoon-2"))
  eat(spelling, "lad")
  type_keys(spelling, "wa")
  spelling.click("How to play")
  eat(other, "now")
  spelling.click("Close")
  expect progress(spelling) == ("LAD", false) and spelling.is_visible("Bite WA")
}

test "a move in another meal leaves a tab alone, even if the rules refuse some of its saved bites" {
  set_time_limit(120s)
  bites = each("[[2,1,0]]", "[[2,1,0],[0,2,3]]", "[[2,1,0],[9,9,9],[2,1,0]]")
  attempt = `{"name":{"waters":"lagoon","number":1},"bites":` + bites + `,"is_hinted":true}`
  tab = open_saved(attempt)
  type_keys(tab, "wa")
  tab.click("How to play")
  eat(open_game("/?meal=lagoon-2"), "now")
  tab.click("Close")
  expect progress(tab) == ("LAD", true) and tab.is_visible("Bite WA")
}

test "necklaces from two tabs are both kept" {
  set_time_limit(120s)
  first = open_game()
  first.click("Necklaces")
  expect first.is_visible("None yet. Finish a meal, and its fallen teeth will hang here.")
  first.click("Close")
  second = open_game("/?meal=lagoon-2")
  eat(first, "lad lad dare")
  eat(second, "now ton worn iron")
  eat(first, "reed")
  first.reload()
  first.click("Necklaces")
  expect first.is_visible("2 necklaces, with 12 teeth and 5 pearls.")
  first.click("Lagoon 1, 2 pearls: L D A R")
  first.click("Play this again")
  expect first.is_disabled("Undo")
  first.click("Meals")
  expect first.is_visible("Lagoon 3")
}
