// Keeps the notebook in the browser's storage, which other tabs write to as well.
import storage
import ../data/notebook { Notebook }
import ./changes

const storage_key = "notebook"

live slot =
  storage.slot(storage_key, Notebook {}, shows_notice: false, on.outside_change: changes.catch_up())

pub live is_damaged = @slot.is_unreadable
pub live is_unsaved = @slot.has_failed

// The parts are offered apart, so that a change to the work doesn't have the table read again.
pub live open = @slot.value.open
pub live table = @slot.value.table
pub live work = @slot.value.work

pub fn current() -> Notebook { @slot.value }

pub fn save(revised: Notebook) { @slot.set(revised) }

pub fn saved_text() -> Text { Storage.get(:local, storage_key) else "" }

// A tab that's frozen, or in the back/forward cache, doesn't hear another's saves.
task read_again_on_waking {
  loop {
    await Window.wait_for(["pageshow", "visibilitychange"])
    @slot.read_again()
  }
}
