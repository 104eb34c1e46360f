import random
import ./helpers { first_lagoon }
import ./meal { Meal }
import ./standing { all_bites }
import ./waters { MealName, Waters }

fn bite_with(edit play: Play, picks: [Int]) {
  play.spell(picks)
  play.bite()
}

test "after any careless start, following the advice finishes the meal as it says" {
  waters = each(Waters.all)
  number = each(1..=6)
  var play = Play(Meal(MealName { waters, number })), rng = random.new(number)
  for _ in 0..number / 2 + 1 {
    if play.game.snacks.size > 1 and rng.choice(all_bites(play.game)) is some(picks) {
      bite_with(edit play, picks)
    }
  }

  if advise(play) is :go_back(kept) {
    // It goes back no further than it has to.
    expect find_route(play.game_after(kept + 1), :finish, :whole) is none
    play.rewind_to(kept)
  }

  :bite(_, promised_gold) = advise(play) else panic("going back didn't help")
  while not play.game.is_finished() {
    :bite(picks, _) = advise(play) else panic("the advice led to a dead end")
    bite_with(edit play, picks)
  }

  expect (play.game.gold_left() == 0) == promised_gold
}

test "a hint goes on from a right start, and replaces a wrong one" {
  var play = first_lagoon()
  wed = [3, 5, 0]
  expect letters_to_reveal(play, wed) == 1
  play.type_letter('W')
  expect letters_to_reveal(play, wed) == 2
  play.type_letter('A')
  expect letters_to_reveal(play, wed) == 1
}
