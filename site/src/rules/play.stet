// One attempt at a meal: the bites that stand, its trail, and the word that's being spelled.
import ./game { Game, Picks, Refusal, is_bite }
import ./meal { Meal }
import ./route { Route, follow }
import ./standing { standing_of }
import ./trail { Trail, has_same_marks, keeps_all_of }

pub type Play {
  pub readonly meal: Meal,
  pub readonly bites: Route,
  pub readonly game: Game,
  pub readonly picks: Picks,
  // The teeth that typing prefers. They're the bite that a hint gave for this jaw, or else there
  // are none. They go when the jaw changes, and they're never saved.
  pub readonly preferred: Picks = [],
  // Taking bites back doesn't clear this.
  pub readonly trail: Trail,
  // Whether the no-hints pearl has been given up. That lasts for the whole attempt, and is saved.
  pub readonly is_hinted: Bool = false,
}
  // However bites are made and taken back, the jaw is what the rules make of those that stand.
  claim if follow(@meal.start, @bites) returns replayed { replayed == some(@game) }
  claim @picks.all(column => @game.has_tooth(column))
  claim @preferred.is_empty() or is_bite(@game, @preferred)

pub fn Play.new(take meal: Meal, take trail: Trail = Trail()) -> Play {
  claim result.meal == meal and result.game == meal.start and result.trail == trail
  claim result.bites.is_empty() and result.picks.is_empty() and not result.is_hinted
  claim result.preferred.is_empty()

  Play { game: meal.start, meal, bites: [], picks: [], trail }
}

// Spelling a word wears no tooth, eats no snack, leaves no trail and takes back no hint.
pub spec fn differs_only_in_word(before: Play, after: Play) -> Bool {
  after.meal == before.meal
    and after.bites == before.bites
    and after.game == before.game
    and after.trail == before.trail
    and after.preferred == before.preferred
    and after.is_hinted == before.is_hinted
}

// Why a letter or a tooth wasn't added to the word.
pub type Slip = meal_is_over | word_is_full | gap | not_in_front(u8) | already_used(u8)

pub fn Play.letters_needed(self) -> Int { @game.snacks.first()?.length else 0 }

pub fn Play.word(self) -> Text { @game.spelling(@picks).utf8_lossy() }

// Adds a column's front tooth to the word, or takes it out if it's there. If the word is full,
// the tooth replaces one that has the same letter. Fails with a Slip.
pub fn Play.toggle(edit self, column: Int) {
  claim differs_only_in_word(old self, self)
  claim if succeeds {
    @picks.has(column) == not (old @picks).has(column)
  } else {
    @picks == old @picks
  }

  if @picks.has(column) {
    @picks.retain(other => other != column)
    return
  }

  if @game.is_finished() { fail Slip.meal_is_over }
  if not @game.has_tooth(column) { fail Slip.gap }
  if @picks.size < @letters_needed() { return @picks.push(column) }
  twin = @game.spelling(@picks).find(@game.front(column).letter) else fail Slip.word_is_full
  @picks[twin] = column
}

// Adds the preferred tooth for this letter, or else the leftmost free one. Fails with a Slip.
pub fn Play.type_letter(edit self, letter: u8) {
  claim differs_only_in_word(old self, self)
  claim if fails { @picks == old @picks }
  claim if succeeds {
    @picks.last() is some(column)
      and @picks == old @picks + [column]
      and @game.columns[column][0].letter == letter
  }

  // So typing the hint's word, or the rest of it, makes the hint's own bite.
  spec typed = old @picks.size
  claim if typed < @preferred.size
      and old @picks == @preferred[..typed]
      and @game.spelling(@preferred)[typed] == letter {
    succeeds and @picks == @preferred[..typed + 1]
  }

  if @game.is_finished() { fail Slip.meal_is_over }
  if @picks.size >= @letters_needed() { fail Slip.word_is_full }
  if @preferred_tooth(letter) is some(column) and not @picks.has(column) { return @toggle(column) }

  var is_in_front = false
  for column in 0..@game.columns.size {
    if not @game.has_tooth(column) or @game.front(column).letter != letter { continue }
    if not @picks.has(column) { return @toggle(column) }
    is_in_front = true
  }

  fail if is_in_front { Slip.already_used(letter) } else { Slip.not_in_front(letter) }
}

// The next preferred tooth, if this letter goes on spelling their word from its start.
fn Play.preferred_tooth(self, letter: u8) -> Int? {
  if not @game.spelling(@preferred).starts_with(@game.spelling(@picks) + [letter]) { return none }
  @preferred[@picks.size]
}

pub fn Play.erase_letter(edit self) {
  claim differs_only_in_word(old self, self)
  claim @picks == old @picks[..max(@picks.size - 1, 0)]

  _ = @picks.pop()
}

pub fn Play.clear_word(edit self) {
  claim differs_only_in_word(old self, self)
  claim @picks.is_empty()

  @picks.clear()
}

// Gives up the no-hints pearl.
pub fn Play.charge_for_hint(edit self) {
  claim identical(self, Play { ..old self, is_hinted: true })

  @is_hinted = true
}

// Has typing take these teeth, at no cost.
pub fn Play.prefer(edit self, picks: Picks) {
  proved require is_bite(@game, picks)
  claim identical(self, Play { ..old self, preferred: picks })

  @preferred = picks
}

// Gives way to another play, which takes over the preferred teeth if it has the same jaw.
pub fn Play.give_way_to(edit self, take next: Play) {
  claim identical(self, Play { ..old next, preferred: @preferred })
  claim @preferred == if old @game == old next.game { old @preferred } else { old next.preferred }

  if next.game == @game { next.preferred = @preferred }
  self = next
}

// Replaces the word with these teeth. Fails with a Slip.
pub fn Play.spell(edit self, picks: [Int]) {
  claim differs_only_in_word(old self, self)
  claim if is_bite(@game, picks) or @preferred.starts_with(picks) { succeeds and @picks == picks }

  @clear_word()
  for column in picks { @toggle(column) }
}

// Bites with the word that's spelled, or fails with a Refusal.
pub fn Play.bite(edit self) {
  claim succeeds == is_bite(old @game, old @picks)
  claim if succeeds { @bites == old @bites + [old @picks] } else { identical(self, old self) }
  claim @meal == old @meal and @is_hinted == old @is_hinted
  claim if succeeds { @preferred.is_empty() }

  // Redo would make this bite again from the jaw that it was made from.
  claim if succeeds { @trail.tried_at(old @game).first() == old @picks }

  // A stuck jaw is always announced, and that marks it. No other bite marks anything.
  claim if succeeds {
    if standing_of(@game) == :stuck {
      @trail.is_marked(@game)
    } else {
      has_same_marks(old @trail, @trail)
    }
  }

  claim keeps_all_of(old @trail, @trail)

  before = copy @game
  @game.bite(@picks)
  @trail.note_bite(before, @picks)
  @bites.push(replace(edit @picks, []))
  @preferred.clear()
  if standing_of(@game) == :stuck { @mark_jaw() }
}

pub fn Play.mark_jaw(edit self) {
  claim identical(self, Play { ..old self, trail: @trail })
  claim @trail.is_marked(@game) and keeps_all_of(old @trail, @trail)

  @trail.mark(@game)
}

// Takes back every bite after the first `kept`.
pub fn Play.rewind_to(edit self, kept: Int) {
  require 0 <= kept <= @bites.size
  claim @bites == old @bites[..kept] and @trail == old @trail
  claim @meal == old @meal and @is_hinted == old @is_hinted
  claim @preferred.is_empty()

  @game = @game_after(kept)
  @bites.truncate(kept)
  @picks.clear()
  @preferred.clear()
}

// Does the same, and marks the jaw that it leaves and each one that it passes over.
pub fn Play.retreat_to(edit self, kept: Int) {
  require 0 <= kept <= @bites.size
  claim @bites == old @bites[..kept] and @game == (old self).game_after(kept)
  claim @meal == old @meal and @is_hinted == old @is_hinted
  claim every later in kept + 1..=old @bites.size { @trail.is_marked((old self).game_after(later)) }
  claim keeps_all_of(old @trail, @trail)

  for later in kept + 1..=@bites.size { @trail.mark(@game_after(later)) }
  @rewind_to(kept)
}

pub fn Play.game_after(self, bite_count: Int) -> Game {
  follow(@meal.start, @bites[..bite_count]) else panic("these bites were accepted before")
}

pub fn Play.words_eaten(self) -> List<Text> {
  List.filled_by(@bites.size, at => @game_after(at).spelling(@bites[at]).utf8_lossy())
}
