// What's kept in the browser.
import storage
import ./rules/attempts { Attempts, attempt_of }
import ./rules/play { Play }
import ./rules/souvenir { Collection, Souvenir }

live necklaces = storage.slot("necklaces", Collection {})
live progress = storage.slot("attempts", Attempts {})
live muted = storage.slot("muted", false)

pub live collection = @necklaces.value
pub live attempts = @progress.value
pub live is_muted = @muted.value

pub fn keep_souvenir(souvenir: Souvenir) { @necklaces.change(it => it.keep(souvenir)) }

pub fn keep_progress(play: Play) {
  attempt = attempt_of(play)
  @progress.change(it => it.record(attempt))
}

pub fn toggle_sound() { @muted.set(not @is_muted) }
