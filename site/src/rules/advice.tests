import random
import ./helpers { bite_with, first_lagoon }
import ./meal { Meal }
import ./model { Outlook, Solver, after_bite }
import ./standing { all_bites, is_tight, standing_of }
import ./waters { MealName, Waters }
import ./words { coarse_words, everyday_words, other_words }

test "after any careless start, following the advice finishes the meal as it says" {
  waters = each(Waters.all)
  number = each(1..=6)
  var play = Play(Meal(MealName { waters, number })), rng = random.new(number)
  for _ in 0..number / 2 + 1 {
    if play.game.snacks.size > 1 and rng.choice(all_bites(play.game)) is some(picks) {
      bite_with(edit play, picks)
    }
  }

  if advise(play) is :go_back(kept) {
    // It goes back no further than it has to.
    expect find_route(play.game_after(kept + 1), :finish, :everyday) is none
    play.rewind_to(kept)
  }

  :bite(_, promised_gold) = advise(play) else panic("going back didn't help")
  while not play.game.is_finished() {
    :bite(picks, _) = advise(play) else panic("the advice led to a dead end")
    bite_with(edit play, picks)
  }

  expect (play.game.gold_left() == 0) == promised_gold
}

// Compares all that the page would say about this point in a meal with what the solvers find.
fn check_help(play: Play, edit solver: Solver, edit everyday_solver: Solver) {
  outlook = solver.outlook(play.game)
  expect (standing_of(play.game) == :stuck) == (outlook == :stuck)
  expect (find_route(play.game, :finish, :whole) is not none) == outlook.can_finish()
  expect (find_route(play.game, :finish_with_all_gold, :whole) is not none)
    == (outlook == :finish_with_all_gold)

  expect is_gold_out_of_reach(play) == (outlook != :finish_with_all_gold)

  everyday_outlook = everyday_solver.outlook(play.game)
  expect is_tight(play.game) == (everyday_outlook == :stuck and outlook != :stuck)
  expect (find_route(play.game, :finish, :everyday) is not none) == everyday_outlook.can_finish()
  if not play.bites.is_empty() {
    var latest = play.bites.size - 1
    while not everyday_solver.outlook(play.game_after(latest)).can_finish() { latest -= 1 }
    expect last_hope(play) == latest
  }

  match advise(play) {
    :bite(picks, sheds_all_gold) => {
      promised: Outlook = if sheds_all_gold { :finish_with_all_gold } else { :finish }
      next = after_bite(play.game, picks)
      expect outlook == promised and solver.outlook(next) == promised

      // A rare word is only suggested where everyday ones can't do as well.
      if everyday_outlook == promised {
        expect everyday_words.has(play.game.spelling(picks).utf8_lossy())
        expect everyday_solver.outlook(next) == promised
      }
    }
    :go_back(kept) => expect not outlook.can_finish() and kept == last_hope(play)
  }
}

// Plays a meal again and again, and checks the help at every point. Each player takes care to keep
// the meal possible for one more bite than the last did, so that the late snacks are reached too.
// Returns the outlooks that came up, each with the length of the snack that was next.
fn check_players(name: MealName, players: Int) -> Set<(Outlook, Int)> {
  var solver = Solver(), everyday_solver = Solver(words: everyday_words)
  var rng = random.new(name.number), seen = Set<(Outlook, Int)>()
  fresh = Play(Meal(name))
  for player in 0..players {
    var play = copy fresh
    while not play.game.is_finished() {
      check_help(play, edit solver, edit everyday_solver)
      seen.add((solver.outlook(play.game), play.letters_needed()))
      var bites = solver.bites(play.game)
      if play.bites.size < player % fresh.game.snacks.size {
        bites.retain(picks => solver.outlook(after_bite(play.game, picks)).can_finish())
      }

      bite_with(edit play, rng.choice(bites) else break)
    }
  }

  seen
}

test "in real meals, the search, the hints and the way back agree with trying every bite" {
  set_time_limit(120s)
  waters = each(Waters.all)
  var seen = Set<(Outlook, Int)>()
  for number in [1, 2, 3, 4, 24, 999_999] {
    for sight in check_players(MealName { waters, number }, 20) { seen.add(sight) }
  }

  // The comparison means little unless each outcome turns up, and the longest snack goes both ways.
  for outlook in Outlook.all {
    expect waters.courses().any(length => seen.has((outlook, length)))
  }

  longest = waters.courses().max() else 0
  expect seen.has((:stuck, longest)) and seen.has((:finish_with_all_gold, longest))
}

test "a hint goes on from a right start, and replaces a wrong one" {
  var play = first_lagoon()
  wed = [3, 5, 0]
  expect letters_to_reveal(play, wed) == 1
  play.type_letter('W')
  expect letters_to_reveal(play, wed) == 2
  play.type_letter('A')
  expect letters_to_reveal(play, wed) == 1
}

fn stops(word: Str) -> List<Text> {
  var shown = List<Text>(), known = 0
  while known < word.size {
    known = next_stop(word, known)
    shown.push(word[..known])
  }

  shown
}

expect stops("ASSESS") == ["A", "AS", "ASSE", "ASSESS"]
expect stops("GRAPE") == ["G", "GR", "GRA", "GRAP", "GRAPE"]

test "the hints for any word show each of its starts, but for coarse words and their plurals" {
  coarse = Set.of(coarse_words.flat_map(word => [word, "{word}S", "{word}ES"]))
  for word in everyday_words + other_words {
    starts: List<Text> = List.filled_by(word.size - 1, at => Text(word[..at + 1]))
    expect stops(word) == starts.filter(start => not coarse.has(start)) + [word]
  }
}

test "however much of a hinted word is typed, it makes the hint's own bite" {
  waters = each(Waters.all)
  for number in 1..=20 {
    var play = Play(Meal(MealName { waters, number })), rng = random.new(number)
    while not play.game.is_finished() {
      :bite(picks, _) = advise(play) else break
      word = play.game.spelling(picks)
      for _ in 0..=rng.below(word.size) { show_hint(edit play, picks) }
      for _ in 0..rng.below(word.size) { play.erase_letter() }
      for letter in word[copy play.picks.size..] { play.type_letter(letter) }
      expect play.picks == picks

      // Now and then the player strays, so that some hints come from the search.
      if rng.chance(0.2) { play.spell(rng.choice(all_bites(play.game)) else picks) }
      play.bite()
    }
  }
}
