// What's kept in the browser.
import storage
import ./rules/attempts { Attempts, attempt_of }
import ./rules/play { Play }
import ./rules/souvenir { Collection, Souvenir }

live necklaces = storage.slot("necklaces", Collection {})
live progress = storage.slot("attempts", Attempts {})

pub live collection = @necklaces.value
pub live attempts = @progress.value

pub fn keep_souvenir(souvenir: Souvenir) { @necklaces.change(it => it.keep(souvenir)) }

pub fn keep_progress(play: Play) {
  attempt = attempt_of(play)
  @progress.change(it => it.record(attempt))
}
