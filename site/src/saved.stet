// What's kept in the browser.
import storage
import ./rules/attempts { Attempts, attempt_of }
import ./rules/play { Play }
import ./rules/souvenir { Collection, souvenir_of }
import ./rules/waters { MealName }

live necklaces = storage.slot("necklaces", Collection())
live progress = storage.slot("attempts", Attempts {})
live muted = storage.slot("muted", false)

pub live collection = @necklaces.value
pub live attempts = @progress.value
pub live is_muted = @muted.value

// Keeps this play's necklace if it's finished, and any that the browser refused to save before.
pub fn keep_necklaces(play: Play) {
  earned = souvenir_of(play)
  if earned is none and not @necklaces.has_failed { return }
  @necklaces.change(it => if earned is some(souvenir) { it.keep(souvenir) })
}

pub fn keep_progress(play: Play) {
  keep_necklaces(play)
  attempt = attempt_of(play)
  @progress.change(it => it.record(attempt))
}

pub fn clear_meal(name: MealName) {
  // Like any save, this tries again with the necklaces that the browser refused.
  if @necklaces.has_failed {
    @necklaces.change(_ => {})
  }

  @progress.change(it => it.clear(name))
}

pub fn toggle_sound() { @muted.set(not @is_muted) }
