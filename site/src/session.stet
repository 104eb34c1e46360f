// The meal that's being played, and all that a player can do to it.
import ./effects
import ./rules/advice { advise, letters_to_reveal }
import ./rules/meal { Meal }
import ./rules/play { Play }
import ./rules/souvenir { souvenir_of }
import ./rules/standing { standing_of }
import ./rules/waters { MealName }
import ./saved
import ./sheets
import ./wording

pub var play = Play(Meal(MealName { waters: :lagoon, number: 1 }))

// What the page said about the player's last move, if that needed a reply.
pub var remark: Text? = none

// How many bites to keep, once the player has learned that the meal can't be finished from here.
pub var way_back: Int? = none

// The game is named here so that listing its bites isn't repeated for each letter that's picked.
pub live game = @play.game
pub live standing = standing_of(@game)

pub fn toggle(column: Int) {
  if @standing != :playing { return }
  @remark = none
  @play.toggle(column) catch slip { refuse(wording.slip(slip)) }
}

pub fn type_letter(letter: u8) {
  if @standing != :playing { return }
  @remark = none
  @play.type_letter(letter) catch slip { refuse(wording.slip(slip)) }
}

pub fn erase_letter() {
  @remark = none
  @play.erase_letter()
}

pub fn clear_word() {
  @remark = none
  @play.clear_word()
}

pub fn bite() {
  if @standing != :playing { return }
  @remark = none
  (before, picks) = (copy @play.game, copy @play.picks)
  @play.bite() catch refusal { return refuse(wording.refusal(refusal, @play)) }
  effects.start_chomp(before, picks)
  look_for_way_back()
  if souvenir_of(@play) is some(souvenir) {
    saved.keep_souvenir(souvenir)
    sheets.show_soon(:ending)
  }
}

fn refuse(reason: Str) {
  @remark = reason
  effects.start_shake()
}

pub fn undo() {
  if not @play.bites.is_empty() { rewind_to(@play.bites.size - 1) }
}

pub fn rewind_to(bite_count: Int) {
  @play.rewind_to(bite_count)
  start_afresh()
}

pub fn open(name: MealName) {
  @play = Play(Meal(name))
  start_afresh()
}

// Forgets all that was about the jaw that's just been replaced.
fn start_afresh() {
  @remark = none
  @way_back = none
  effects.settle()
  sheets.close()
}

fn look_for_way_back() {
  if @standing == :stuck and advise(@play) is :go_back(kept) { @way_back = kept }
}

pub fn hint() {
  if @standing != :playing { return }
  @play.note_hint()
  match advise(@play) {
    :go_back(kept) => {
      @play.clear_word()
      @way_back = kept
      @remark = wording.dead_end
    }
    :bite(picks, sheds_all_gold) => {
      shown = letters_to_reveal(@play, picks)
      @play.spell(picks[..shown]) catch _ { panic("advice is always a bite") }
      @remark = wording.hint(@play, sheds_all_gold)

      // Enter should now bite, and not ask for another hint.
      if shown == picks.size { Window.focus("stage") }
    }
  }
}
