// The meal that's being played, and all that a player can do to it.
import ./effects
import ./rules/meal { Meal }
import ./rules/play { Play }
import ./rules/standing { standing_of }
import ./rules/waters { MealName }
import ./wording

pub var play = Play(Meal(MealName { waters: :lagoon, number: 1 }))

// What the page said about the player's last move, if that needed a reply.
pub var remark: Text? = none

// The game is named here so that listing its bites isn't repeated for each letter that's picked.
pub live game = @play.game
pub live standing = standing_of(@game)

pub fn toggle(column: Int) {
  @remark = none
  @play.toggle(column) catch slip { refuse(wording.slip(slip)) }
}

pub fn type_letter(letter: u8) {
  @remark = none
  @play.type_letter(letter) catch slip { refuse(wording.slip(slip)) }
}

pub fn erase_letter() {
  @remark = none
  @play.erase_letter()
}

pub fn clear_word() {
  @remark = none
  @play.clear_word()
}

pub fn bite() {
  @remark = none
  (before, picks) = (copy @play.game, copy @play.picks)
  @play.bite() catch refusal { return refuse(wording.refusal(refusal, @play)) }
  effects.start_chomp(before, picks)
}

fn refuse(reason: Str) {
  @remark = reason
  effects.start_shake()
}

pub fn undo() {
  if not @play.bites.is_empty() { rewind_to(@play.bites.size - 1) }
}

pub fn rewind_to(bite_count: Int) {
  @remark = none
  @play.rewind_to(bite_count)
  effects.settle()
}
