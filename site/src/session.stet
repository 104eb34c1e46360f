// The meal that's being played, and all that a player can do to it.
import router
import ./effects
import ./rules/advice { advise, is_gold_out_of_reach, last_hope, show_hint }
import ./rules/attempts { attempt_of }
import ./rules/play { Play }
import ./rules/souvenir { souvenir_of }
import ./rules/standing { standing_of }
import ./rules/trouble { trouble_at }
import ./rules/waters { MealName, read_slug }
import ./saved
import ./sheets
import ./sound
import ./wording

pub var play =
  saved.attempts.resume(read_slug(router.query("meal") else "") else saved.attempts.latest())

// The page may open on a finished meal whose necklace was never saved.
task recover_necklace {
  if souvenir_of(@play) is some(souvenir) { saved.keep_necklace(souvenir) }
}

// What the page said about the player's last move, if that needed a reply.
pub var remark: Text? = none

// The game and the trail are named here so that what follows from them isn't worked out again for
// each letter that's picked.
pub live game = @play.game
pub live trail = @play.trail
pub live tried = @trail.tried_at(@game)
pub live standing = standing_of(@game)
pub live trouble = trouble_at(@game, @standing, @trail)

// How many bites to keep, when the player needs to go back.
pub live way_back: Int? = if @trouble is not none and @play.picks.is_empty() {
  last_hope(@play)
} else {
  none
}

pub fn toggle(column: Int) {
  if @standing != :playing { return }
  @remark = none
  @play.toggle(column) catch slip { return refuse(wording.slip(slip)) }
  sound.tap(@play.picks.size)
}

pub fn type_letter(letter: u8) {
  if @standing != :playing { return }
  @remark = none
  @play.type_letter(letter) catch slip { return refuse(wording.slip(slip)) }
  sound.tap(@play.picks.size)
}

pub fn touch_spare() {
  if @standing == :playing { refuse(wording.spares_must_wait) }
}

pub fn erase_letter() {
  @remark = none
  @play.erase_letter()
}

pub fn clear_word() {
  @remark = none
  @play.clear_word()
}

pub fn bite() {
  if @standing != :playing { return }
  @remark = none
  (before, picks) = (copy @play.game, copy @play.picks)
  @play.bite() catch refusal { return refuse(wording.refusal(refusal, @play)) }
  effects.start_chomp(before, picks)
  sound.chomp(@game.necklace.size - before.necklace.size)
  if @standing == :stuck { sound.stuck() }
  saved.keep_progress(@play)
  if @standing == :finished {
    sound.fanfare()
    sheets.show_soon(:ending)
  }
}

pub fn redo() {
  spell_again(copy (@tried.first() else return))
  bite()
}

pub fn spell_again(picks: [Int]) {
  @remark = none
  @play.spell(picks) catch _ { panic("what was tried here is always a bite") }
}

fn refuse(reason: Str) {
  @remark = reason
  effects.start_shake()
  sound.refuse()
}

pub fn undo() {
  if not @play.bites.is_empty() { rewind_to(@play.bites.size - 1) }
}

pub fn rewind_to(bite_count: Int) {
  @play.rewind_to(bite_count)
  tidy_after(:step_back)
}

pub fn go_back() {
  advice.go_back(edit @play)
  tidy_after(:step_back)
  if is_gold_out_of_reach(@play) { @remark = wording.gold_out_of_reach }
}

// Goes on with a meal from where it was left.
pub fn open(name: MealName) { serve(saved.attempts.resume(name)) }

pub fn replay(name: MealName) { serve(saved.attempts.play_again(name)) }

fn serve(take play: Play) {
  router.replace("?meal={play.meal.name.slug()}")
  @play.give_way_to(play)
  tidy_after(:meal_chosen)
}

pub fn clear_meal(name: MealName) {
  saved.clear_meal(name)
  if name == @play.meal.name {
    @play.give_way_to(saved.attempts.resume(name))
    tidy_after(:meal_cleared)
  }
}

// Another tab may play this meal too. A jaw that fell behind would be saved over its bites.
task follow_other_tabs {
  restart on saved.attempts

  name = @play.meal.name
  if saved.attempts.at(name) is some(attempt) and attempt != attempt_of(@play) {
    // They may differ only by bites that the rules refuse.
    resumed = saved.attempts.resume(name)
    if attempt_of(resumed) != attempt_of(@play) {
      @play.give_way_to(resumed)
      tidy_after(:other_tab)
    }
  }
}

// The ways, besides a bite, in which the jaw on the screen is replaced.
//
// Saving counts as playing the meal. A Clear doesn't count, and is stored already, as is another
// tab's move. An open dialog, or the ending that's on its way, would hide the new jaw or be about
// the old one, but Meals stays open after a Clear so that more can be cleared.
//
// None of them decides what becomes of a hint. The pearl goes with the attempt, and Play keeps the
// teeth that typing prefers for just as long as the jaw is the same.
table Replacement | saves: Bool | closes_dialog: Bool {
  step_back       | true        | true
  meal_chosen     | true        | true
  meal_cleared    | false       | false
  other_tab       | false       | true
}

fn tidy_after(replacement: Replacement) {
  @remark = none
  effects.settle()
  if replacement.closes_dialog { sheets.close() }
  if replacement.saves { saved.keep_progress(@play) }
}

pub fn hint() {
  if @standing != :playing { return }

  // The pearl is given up, and that's saved, before anything is searched for or shown.
  @play.charge_for_hint()
  saved.keep_progress(@play)
  match advise(@play) {
    :go_back(_) => admit_dead_end()
    :bite(picks, sheds_all_gold) => {
      show_hint(edit @play, picks)
      @remark = wording.hint(@play, sheds_all_gold)

      // Enter should now bite, and not ask for another hint.
      if @play.picks == picks { Window.focus("stage") }
    }
  }
}

// Unlike a hint's letters, this answer leaves a mark in the trail, so it needs a save of its own.
fn admit_dead_end() {
  @play.clear_word()
  @play.mark_jaw()
  saved.keep_progress(@play)
  @remark = wording.dead_end
}
