// Keeps to the upstream's limit, however long a call takes to reach it, and to its pauses.
//
// The upstream counts a call when it arrives, which may be at any time until its reply comes. So
// here a call is saved before it's sent, and counts until a whole period after it has ended.
import error
import rate_limit { WindowLimit }
import semaphore { Semaphore }
import tasks
import ./call_counts { CallCount, Ending }
import ./gaps { Gap }
import ./saves { Saves, wait_for_save }
import ./steady_clock { SteadyClock }
import ./tally { Tally }

const longest_call = 10s

// How long a booked call is given to leave, once it's saved and the gap has ended.
const time_to_send = 100ms

pub locked port Allowance = Ledger {
  line_up,
  time_until_room,
  time_until_gap_ends,
  time_left,
  book,
  begin,
  end,
  pause,
  latest_change,
  to_save_after,
  is_settled_at,
}

// What outlasts the process. Its times are by the ledger's clock, which read `saved_at` when the
// machine's read `machine_time`.
pub data Saved {
  calls: Tally = Tally(),
  paused_until: Moment = Moment.epoch(),
  saved_at: Moment = Moment.epoch(),
  machine_time: Moment = Moment.epoch(),
}

// Its times are by `clock`, and not by the machine's clock.
pub type Ledger {
  line: Semaphore,
  clock: SteadyClock,
  calls: CallCount,
  gap: Gap,
  paused_until: Moment,
  changes: Int = 1,  // They're numbered, and the first is the start.
}

pub fn Ledger.new(limit: WindowLimit, spacing: Duration, saved: Saved) -> Ledger {
  clock = SteadyClock.resume(saved.saved_at, saved.machine_time)
  Ledger {
    line: Semaphore.new(1),
    clock,
    calls: CallCount(limit, saved.calls),
    gap: Gap.after_start(clock.started_at, spacing, limit.per),
    paused_until: saved.paused_until,
  }
}

// `saves.keep_saved` waits on this for something to save, and the first in line waits for room.
pub const ledger_changed = tasks.Notify.new()

// The whole line waits on this one, since it can be too long to wake at each change.
const room_lost = tasks.Notify.new()

// A call that's being counted. It has to be given up once it has no time left.
pub unique type Call { id: Int } cleanup Allowance.end(id, :cut_off)

pub fn Call.time_left(self) -> Duration { Allowance.time_left(@id) }

// It waits for the save, so that a restart just after the viewer's reply finds the call ended.
pub fn Call.end(take self, ending: Ending) {
  Allowance.end(@id, ending)
  _ = tasks.uncanceled(forever, wait_for_save)
}

// The caller has been canceled, or can't wait long enough. Another caller may still get room.
pub data OutOfTime {}

// Returns a call that's counted on disk for its whole 10 seconds, and should be sent at once.
// Callers are served in the order that they came. Wherever one is in line, it fails as soon as it's
// clear that there will be no room before its deadline.
pub fn wait_for_room() -> Call fails error.Error | OutOfTime {
  tasks.cancel_when(
    () => semaphore.with_permit_from(request => Allowance.line_up(request), take_turn),
    () => {
      _ = room_lost.wait_until(() => Allowance.time_until_room() > tasks.deadline_left())
    },
  ) catch tasks.CancelReason(_) {
    fail OutOfTime {}
  }
}

fn take_turn() -> Call fails error.Error | tasks.CancelReason {
  claim if succeeds { last Allowance.begin() returned true }
  claim if succeeds { last wait_for_save() returned true }

  loop {
    // Room comes sooner than that if an open call turns out never to have left.
    _ = ledger_changed.wait_until(
      Allowance.time_until_room(),
      () => Allowance.time_until_room() == 0s,
    )
    if tasks.cancel_reason() is some(reason) { fail reason }
    call = Allowance.book(Saves.progress().took) else continue

    is_saved = wait_for_save()
    if tasks.cancel_reason() is some(reason) { fail reason }
    if not is_saved {
      fail error.unavailable("the count of the upstream's calls can't be saved")
    }

    // The gap is waited out last, so that a slow save can't shorten the next one. The call is
    // booked again if a pause has begun meanwhile, or if it would now outlast the deadline that was
    // saved.
    while Allowance.time_until_room() == 0s and call.time_left() >= longest_call {
      if tasks.cancel_reason() is some(reason) { fail reason }
      if Allowance.begin() { return call }
      _ = tasks.sleep(Allowance.time_until_gap_ends())
    }
  }
}

fn Ledger.line_up(edit self, request: semaphore.Request) -> semaphore.Response {
  @line.handle(request)
}

// Returns 0s if the limit has room and there's no pause. While calls are open, any other result is
// only the soonest that there could be room.
pub fn Ledger.time_until_room(self) -> Duration {
  now = @clock.now()
  max(@calls.time_until_room(now), @paused_until - now)
}

fn Ledger.time_until_gap_ends(self) -> Duration { @gap.time_left(@clock.now()) }

fn Ledger.time_left(self, id: Int) -> Duration { @calls.time_left(id, @clock.now()) }

// Only the first in line books a call, so nobody can take its room before it's sent.
fn Ledger.book(edit self, save_time: Duration) -> Call? {
  if @time_until_room() > 0s { return none }

  // The deadline allows for the call's own save, and for one that's already under way.
  sent_by = max(@clock.now() + save_time * 2, @gap.ends_at) + time_to_send
  id = @calls.book(deadline: sent_by + longest_call)
  @note_change()
  Call { id }
}

// Returns whether the booked call may be sent now.
fn Ledger.begin(edit self) -> Bool {
  if @time_until_room() > 0s or @time_until_gap_ends() > 0s { return false }
  if not @calls.send_booked(@clock.now(), longest_call) { return false }
  @gap.begin(@clock.now())
  @warn_the_line()
  true
}

fn Ledger.end(edit self, id: Int, ending: Ending) {
  if not @calls.end(id, ending, @clock.now()) { return }
  @note_change()
  @warn_the_line()
}

// It never shortens an earlier pause.
pub fn Ledger.pause(edit self, time: Duration) {
  @paused_until = max(@paused_until, @clock.now() + time)
  @note_change()
  @warn_the_line()
}

fn Ledger.warn_the_line(self) {
  if @time_until_room() > 0s { room_lost.wake_all() }
}

fn Ledger.note_change(edit self) {
  @changes += 1
  ledger_changed.wake_all()
}

pub fn Ledger.latest_change(self) -> Int { @changes }

// Returns the latest change's number and the record that has it, or none if that's `saved_change`.
pub fn Ledger.to_save_after(edit self, saved_change: Int) -> (Int, Saved)? {
  // If the machine's clock jumps, that's saved, or the next start would take it for time spent
  // down.
  if @clock.notice_jump() { @note_change() }
  if @changes == saved_change { return none }

  record = Saved {
    calls: @calls.to_save(),
    paused_until: @paused_until,
    saved_at: @clock.now(),
    machine_time: Clock.now(),
  }

  (@changes, record)
}

// Whether no call is open, and nothing has changed since `change`. A call that's booked after this
// can't be sent without another save.
pub fn Ledger.is_settled_at(self, change: Int) -> Bool {
  not @calls.has_open_calls() and @changes == change
}
