// What the page says.
import ./rules/forecast { Forecast, forecast_of }
import ./rules/game { Game, Refusal }
import ./rules/play { Play, Slip }
import ./rules/souvenir { Collection, Souvenir }
import ./rules/standing { Standing, fitting_words }
import ./rules/teeth { Letter, Tooth, is_gold }
import ./rules/trail { Mark }
import ./rules/trouble { Trouble }
import ./rules/waters { Waters }

pub const dead_end = "There are words to spell, but none that can finish this meal."
pub const gold_out_of_reach = "Some gold is out of reach from here."
pub const hint_outlasts_clearing = "You took a hint, so the no-hints pearl stays missed."
pub const spares_must_wait = "Spares can't be used until the teeth above them drop."
const meal_is_over = "There's nothing left to eat."

pub fn headline(game: Game, standing: Standing) -> Text {
  claim (result == "Stuck jaw!") == (standing == :stuck and not game.snacks.is_empty())

  snack = game.snacks.first() else return "Not a crumb left!"
  if standing == :stuck { return "Stuck jaw!" }
  "Bite the {snack.name} with {snack.length} letters"
}

pub fn notice(game: Game, trouble: Trouble) -> Text {
  match trouble {
    :stuck => {
      snack = game.snacks.first() else panic("a finished meal is never stuck")
      "The front teeth spell no {snack.length}-letter word for the {snack.name}."
    }
    :tight => {
      others = fitting_words(game).size.with_noun("other does", "others do")
      "No everyday word fits, but {others}. Try plurals and endings."
    }
    :marked(:dead_end) => "This jaw is a dead end."
    :marked(:needs_a_rarer_word) => "This jaw needs a rarer word."
  }
}

// Counts the words that fit, or the fallen teeth once the meal is over.
pub fn tally(game: Game) -> Text {
  if game.is_finished() { return "{teeth(game.necklace.size)} for your necklace." }
  "The front teeth can spell {fitting_words(game).size.with_noun("word", "words")} of that length."
}

// What biting with the word that's spelled would do to the jaw, if it's a word.
pub fn preview(play: Play) -> Text? {
  Forecast { fallen, rising, gaps } = try forecast_of(play.game, play.picks)
  var text = "{play.word()} drops {if fallen.is_empty() { "no teeth" } else { listed(fallen) }}"
  if not rising.is_empty() { text.add(", bringing up {listed(rising)}") }
  if gaps > 0 { text.add(", and leaves {gaps.with_noun("gap", "gaps")}") }
  mark = play.trail.mark_after(play.game, play.picks) else return "{text}."
  "{text}. {warning(mark)}"
}

table warning(mark: Mark) -> Str {
  :dead_end           => "That's a dead end."
  :needs_a_rarer_word => "That needs a rarer word."
}

pub table label(mark: Mark) -> Str {
  :dead_end           => "dead end"
  :needs_a_rarer_word => "needs a rarer word"
}

fn listed(letters: [Letter]) -> Text {
  names = letters.map(letter => "{Char(letter)}")
  if names.size < 2 { return names.join("") }
  "{names[..names.size - 1].join(", ")} and {names[names.size - 1]}"
}

// The first bites of someone's first meal come with a lesson.
pub table lesson(bites_made: Int) -> Str? {
  0    => "Tap or type the big front teeth to spell a word. Each use wears off one dot."
  1    => "A tooth with no dots drops, and the one below moves up. Try to shed the gold."
  else => none
}

pub fn teeth(count: Int) -> Text { count.with_noun("tooth", "teeth") }

// Tells apart two bites that spell one word, by the numbers that pick their teeth.
pub fn places(picks: [Int]) -> Text { "teeth {picks.map(column => "{column + 1}").join(" ")}" }

pub fn slip(reason: Slip) -> Text {
  match reason {
    :meal_is_over => meal_is_over
    :word_is_full => "That's all the letters this snack takes."
    :gap => "There's no tooth there."
    :not_in_front(letter) => "There's no {Char(letter)} in the front row."
    :already_used(letter) => "Every {Char(letter)} in the front row is already in the word."
  }
}

pub fn refusal(reason: Refusal, play: Play) -> Text {
  match reason {
    :meal_is_over => meal_is_over
    :no_such_tooth | :tooth_used_twice => "Each letter needs a front tooth of its own."
    :wrong_length => {
      missing = play.letters_needed() - play.picks.size
      "This snack needs {missing.with_noun("more letter", "more letters")}."
    }
    :not_a_word => "The shark doesn't know {play.word()}. No tooth was worn."
  }
}

pub fn hint(play: Play, sheds_all_gold: Bool) -> Text {
  is_whole = play.picks.size == play.letters_needed()
  start = if is_whole { "Try {play.word()}." } else { "Try a word that starts with {play.word()}." }
  if sheds_all_gold { start } else { "{start} Some gold is out of reach now." }
}

// Describes a column for someone who can't see it.
pub fn column(teeth: [Tooth]) -> Text {
  if teeth.is_empty() { return "Gap" }
  teeth
    .map(tooth => {
      "{if is_gold(tooth.letter) { "gold " } else { "" }}{Char(tooth.letter)} {tooth.wear}"
    })
    .join(", then ")
}

// Describes the rest of the picture.
pub fn picture(game: Game) -> Text {
  snacks = game.snacks.map(snack => "{snack.name} {snack.length}").join(", ")
  necklace = spelled_out(game.necklace)
  "A shark. Snacks to come: {or_none(snacks)}. Teeth on its necklace: {or_none(necklace)}."
}

fn or_none(list: Str) -> Str {
  if list.is_empty() { "none" } else { list }
}

fn spelled_out(letters: [Letter]) -> Text { letters.map(letter => "{Char(letter)}").join(" ") }

pub fn souvenir(kept: Souvenir) -> Text {
  "{kept.name.title()}, {kept.pearls().with_noun("pearl", "pearls")}: {spelled_out(kept.necklace)}"
}

pub fn collection(kept: Collection) -> Text {
  all = kept.souvenirs
  if all.is_empty() {
    return "None yet. Finish a meal, and its fallen teeth will hang here."
  }

  "{all.size.with_noun("necklace", "necklaces")}, with {teeth(all.sum(one => one.necklace.size))}"
    + " and {all.sum(one => one.pearls()).with_noun("pearl", "pearls")}."
}

pub table waters(place: Waters) -> Str {
  :lagoon => "Short words, and room for mistakes."
  :reef   => "It pays to watch the spare rows."
  :wreck  => "A careless shark seldom finishes."
  :abyss  => "Plan every tooth."
  :daily  => "The same meal for everyone today."
}
