// What's kept in the browser.
import storage
import ./rules/attempts { Attempts, attempt_of }
import ./rules/changes { Change, played, with_changes }
import ./rules/play { Play }
import ./rules/souvenir { Collection, Souvenir, souvenir_of }
import ./rules/waters { MealName }

// A slot whose save is refused stops hearing other tabs, and once one of them has saved, its
// `change` never succeeds again. So each key is read through one slot, and `set` through another.
live stored_necklaces = storage.slot("necklaces", Collection())
live necklace_writer = storage.slot("necklaces", Collection())
live stored_attempts = storage.slot("attempts", Attempts {})
live attempt_writer = storage.slot("attempts", Attempts {})
live muted = storage.slot("muted", false)

// These are empty after a save, unless the browser refused it.
var unsaved_necklaces = List<Souvenir>()
var unsaved_changes = List<Change>()

pub live collection = @stored_necklaces.value.with_all(@unsaved_necklaces)
pub live attempts = with_changes(@stored_attempts.value, @unsaved_changes)
pub live is_muted = @muted.value

// Keeps this play's necklace if it's finished.
pub fn keep_necklace(play: Play) {
  if souvenir_of(play) is some(souvenir) { @unsaved_necklaces.push(souvenir) }
  save()
}

pub fn keep_progress(play: Play) {
  @unsaved_changes.push(played(@attempts, attempt_of(play)))
  if souvenir_of(play) is some(souvenir) { @unsaved_necklaces.push(souvenir) }
  save()
}

pub fn clear_meal(name: MealName) {
  @unsaved_changes.push(:cleared(name))
  save()
}

pub fn toggle_sound() {
  @muted.set(not @is_muted)
  save()
}

// Stores all that this tab hasn't yet, on top of what's there now. Left to itself, a slot hears of
// a save a moment late, even one from this tab.
fn save() {
  if not @unsaved_necklaces.is_empty() {
    @stored_necklaces.read_again()
    @necklace_writer.set(@collection)
    @stored_necklaces.read_again()
    if not @necklace_writer.has_failed { @unsaved_necklaces.clear() }
  }

  if not @unsaved_changes.is_empty() {
    @stored_attempts.read_again()
    @attempt_writer.set(@attempts)
    @stored_attempts.read_again()
    if not @attempt_writer.has_failed { @unsaved_changes.clear() }
  }
}
