// What's kept in the browser.
import json { Json }
import storage
import ./rules/attempts { Attempts, attempt_of }
import ./rules/changes { Change, played, with_changes }
import ./rules/play { Play }
import ./rules/souvenir { Collection, Souvenir, souvenir_of }
import ./rules/waters { MealName }

const collection_key = "necklaces"
const attempts_key = "attempts"

// The slots are made here and not in `saver`, so that `stet accept` can see their keys.
live collection_slot = storage.slot(collection_key, Collection())
live attempts_slot = storage.slot(attempts_key, Attempts {})
live muted = storage.slot("muted", false)

live collection_saver = saver(@collection_slot, collection_key, Collection())
live attempts_saver = saver(@attempts_slot, attempts_key, Attempts {})

pub live collection = @collection_saver.value
pub live attempts = @attempts_saver.value
pub live is_muted = @muted.value

pub fn keep_necklace(souvenir: Souvenir) {
  @collection_saver.add(souvenir)
  save_all()
}

// Keeps this play's attempt, and its necklace if it's finished.
pub fn keep_progress(play: Play) {
  if souvenir_of(play) is some(souvenir) { @collection_saver.add(souvenir) }
  @attempts_saver.add(played(@attempts, attempt_of(play)))
  save_all()
}

pub fn clear_meal(name: MealName) {
  @attempts_saver.add(:cleared(name))
  save_all()
}

pub fn toggle_sound() {
  save_all()
  @muted.set(not @is_muted)
}

// Every save comes through here, even the sound button's, since each is a chance to store whatever
// the browser refused before. Necklaces go first, in case there's only room for some of it.
fn save_all() {
  @collection_saver.save()
  @attempts_saver.save()
}

// A value that's saved by making this tab's updates to whatever is stored, so that another tab's
// saves aren't lost.
trait Updatable: Json + Copy + Owned {
  type Update: Copy + Owned
  updated_by(self, updates: [Self.Update]) -> Self uses nothing
}

Collection is Updatable {
  Update = Souvenir
  fn updated_by(self, updates: [Souvenir]) -> Collection { @with_all(updates) }
}

Attempts is Updatable {
  Update = Change
  fn updated_by(self, updates: [Change]) -> Attempts { with_changes(self, updates) }
}

// Saves updates to a slot, and keeps those that the browser refuses for the next try.
helper saver<T: Updatable>(slot: storage.slot<T>, key: Str, default: T) {
  // A slot whose save is refused stops hearing other tabs, and once one of them has saved, only
  // `set` gets it going again. Until then, this says what's stored. It never saves, and it holds
  // plain text so that it's only decoded when it's needed.
  live text = storage.slot(key, "", from_text: keep_text, to_text: same_text)
  live stored = json.try_decode<T>(@text.value) else default

  // This is empty after a save, unless the browser refused it.
  var unsaved = List<T.Update>()

  pub live value = if slot.has_failed { @stored.updated_by(@unsaved) } else { slot.value }

  pub fn add(update: T.Update) { @unsaved.push(update) }

  pub fn save() {
    if @unsaved.is_empty() { return }
    @text.read_again()
    if slot.has_failed {
      slot.set(@value)
    } else {
      updates = copy @unsaved
      slot.change(it => it = it.updated_by(updates))
    }

    if not slot.has_failed { @unsaved.clear() }
  }
}

fn keep_text(text: Str) -> Text? { text }
fn same_text(text: Text) -> Text { text }
