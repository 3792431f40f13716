// The line in which callers wait for their turns to call the upstream.
import error
import semaphore { Semaphore }
import tasks
import ./allowance { Allowance, Call, ledger_changed, room_lost }
import ./call_counts { Ending }
import ./saves { Saves, wait_for_save }

// Whoever has its one permit is first in line.
pub locked port Line = Semaphore

pub fn new_line() -> Semaphore { Semaphore.new(1) }

// The caller has been canceled, or can't wait long enough. Another caller may still get room.
pub data OutOfTime {}

// Returns a call that's counted on disk for its whole 10 seconds, and should be sent at once.
// Callers are served in the order that they came. Wherever one is in line, it fails as soon as it's
// clear that there will be no room before its deadline.
pub fn wait_for_room() -> Call fails error.Error | OutOfTime {
  tasks.cancel_when(
    () => semaphore.with_permit(Line, take_turn),
    () => {
      _ = room_lost.wait_until(() => Allowance.time_until_room() > tasks.deadline_left())
    },
  ) catch tasks.CancelReason(_) {
    fail OutOfTime {}
  }
}

fn take_turn() -> Call fails error.Error | tasks.CancelReason {
  claim if succeeds { last Allowance.begin(_) returned :send }
  claim if succeeds { last wait_for_save() returned true }

  loop {
    // Room comes sooner than that if an open call turns out never to have left.
    _ = ledger_changed.wait_until(
      Allowance.time_until_room(),
      () => Allowance.time_until_room() == 0s,
    )
    if tasks.cancel_reason() is some(reason) { fail reason }
    call = Allowance.book(Saves.progress().took) else continue

    is_saved = wait_for_save()
    if tasks.cancel_reason() is some(reason) { fail reason }
    if not is_saved {
      fail error.unavailable("the count of the upstream's calls can't be saved")
    }

    // The gap is waited out last, so that a slow save can't shorten the next one.
    loop {
      match Allowance.begin(call.id) {
        :send => return call
        :book_again => break
        :wait(time) => _ = tasks.sleep(time)
      }

      if tasks.cancel_reason() is some(reason) { fail reason }
    }
  }
}

// It waits for the save, so that a restart just after the viewer's reply finds the call ended.
pub fn end_call(take call: Call, ending: Ending) {
  Allowance.end(call.id, ending)
  _ = tasks.uncanceled(forever, wait_for_save)
}
