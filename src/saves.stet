// Keeps the ledger on disk, and lets a call wait until it's there.
import error
import tasks
import ./allowance { Allowance, Saved, ledger_changed }

const longest_save = 10s

// How often a failed save is tried again, and the machine's clock is checked for a jump.
const recheck_interval = 1s

// It goes by the ledger's numbers, so a new ledger needs a new one. Only `keep_saved` changes it.
pub locked port Saves = Progress { progress, note_save }

pub data Progress {
  tried: Int = 0,       // the latest of the ledger's changes that a save has been tried for
  saved: Int = 0,       // the latest that's on disk
  took: Duration = 0s,  // how long that one's save took
}

// Calls wait on this in `wait_for_save`, before they're sent and after they've ended.
const save_tried = tasks.Notify.new()

// Returns whether all of the ledger's changes so far are on disk.
pub fn wait_for_save() -> Bool {
  change = Allowance.latest_change()
  _ = save_tried.wait_until(longest_save, () => Saves.progress().tried >= change)
  Saves.progress().saved >= change
}

// Saves the ledger at the start and whenever it changes. No call can be made unless this is
// running.
pub fn keep_saved(save: fn(Saved) fails error.Error) {
  while not tasks.is_canceled() {
    save_changes(save)
    wait_for_change()
  }

  // A stop cancels this while calls may still be open, and their replies can ask for pauses.
  tasks.uncanceled(
    forever,
    () => loop {
      save_changes(save)
      if Allowance.is_settled_at(Saves.progress().tried) { return }
      wait_for_change()
    },
  )
}

fn wait_for_change() {
  tried = Saves.progress().tried
  _ = ledger_changed.wait_until(recheck_interval, () => Allowance.latest_change() > tried)
}

fn save_changes(save: fn(Saved) fails error.Error) {
  (change, record) = Allowance.to_save_after(Saves.progress().saved) else return
  began = Clock.monotonic()
  as_cleanup(() => save(record)) catch _ {
    return Saves.note_save(change, took: none)  // The store has logged why.
  }

  Saves.note_save(change, took: Clock.monotonic() - began)
}

pub fn Progress.progress(self) -> Progress { self }

// `took` is none if the save failed.
fn Progress.note_save(edit self, change: Int, took: Duration?) {
  @tried = change
  if took is some(time) {
    @saved = change
    @took = time
  }

  save_tried.wake_all()
}
