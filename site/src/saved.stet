// What's kept in the browser.
import json
import storage
import ./rules/attempts { Attempts, attempt_of }
import ./rules/changes { Change, played, with_changes }
import ./rules/play { Play }
import ./rules/souvenir { Collection, Souvenir, souvenir_of }
import ./rules/waters { MealName }

live necklaces = storage.slot("necklaces", Collection())
live progress = storage.slot("attempts", Attempts {})
live muted = storage.slot("muted", false)

// A slot whose save is refused stops hearing other tabs, and once one of them has saved, only `set`
// gets it going again. Until then, these say what's stored. They never save, and they hold plain
// text so that it's only decoded when it's needed.
live necklaces_text = storage.slot("necklaces", "", from_text: keep_text, to_text: same_text)
live progress_text = storage.slot("attempts", "", from_text: keep_text, to_text: same_text)
live stored_collection = json.try_decode<Collection>(@necklaces_text.value) else Collection()
live stored_attempts = json.try_decode<Attempts>(@progress_text.value) else Attempts {}

fn keep_text(text: Str) -> Text? { text }
fn same_text(text: Text) -> Text { text }

// These are empty after a save, unless the browser refused it.
var unsaved_necklaces = List<Souvenir>()
var unsaved_changes = List<Change>()

pub live collection = if @necklaces.has_failed {
  @stored_collection.with_all(@unsaved_necklaces)
} else {
  @necklaces.value
}

pub live attempts = if @progress.has_failed {
  with_changes(@stored_attempts, @unsaved_changes)
} else {
  @progress.value
}

pub live is_muted = @muted.value

// Keeps this play's necklace if it's finished.
pub fn keep_necklace(play: Play) {
  if souvenir_of(play) is some(souvenir) { @unsaved_necklaces.push(souvenir) }
  save_necklaces()
}

pub fn keep_progress(play: Play) {
  keep_necklace(play)
  @unsaved_changes.push(played(@attempts, attempt_of(play)))
  save_changes()
}

pub fn clear_meal(name: MealName) {
  save_necklaces()
  @unsaved_changes.push(:cleared(name))
  save_changes()
}

pub fn toggle_sound() {
  save_necklaces()
  save_changes()
  @muted.set(not @is_muted)
}

fn save_necklaces() {
  if @unsaved_necklaces.is_empty() { return }
  @necklaces_text.read_again()
  if @necklaces.has_failed {
    @necklaces.set(@collection)
  } else {
    earned = copy @unsaved_necklaces
    @necklaces.change(it => it = it.with_all(earned))
  }

  if not @necklaces.has_failed { @unsaved_necklaces.clear() }
}

fn save_changes() {
  if @unsaved_changes.is_empty() { return }
  @progress_text.read_again()
  if @progress.has_failed {
    @progress.set(@attempts)
  } else {
    made = copy @unsaved_changes
    @progress.change(it => it = with_changes(it, made))
  }

  if not @progress.has_failed { @unsaved_changes.clear() }
}
