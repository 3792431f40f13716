// The ledger, which says when the upstream's limit and its pauses allow a call. turns.stet waits
// for that, and saves.stet keeps the ledger on disk.
//
// The upstream counts a call when it arrives, which may be at any time until its reply comes. So
// here a call is saved before it's sent, and counts until a whole period after it has ended.
import rate_limit { WindowLimit }
import tasks
import ./call_counts { CallCount, Ending }
import ./gaps { Gap }
import ./steady_clock { SteadyClock }
import ./tally { Tally }

const longest_call = 10s

// How long a booked call is given to leave, once it's saved and the gap has ended.
const time_to_send = 100ms

pub locked port Allowance = Ledger {
  // For making calls.
  time_until_room,
  book,
  begin,
  time_left,
  end,
  pause,

  // For saving.
  latest_change,
  to_save_after,
  is_settled_at,
}

// What outlasts the process. Its times are by the ledger's clock, which read `saved_at` when the
// machine's read `machine_time`.
pub data Saved {
  calls: Tally = Tally(),
  paused_until: Moment = Moment.epoch(),
  saved_at: Moment = Moment.epoch(),
  machine_time: Moment = Moment.epoch(),
}

// Its times are by `clock`, and not by the machine's clock.
pub type Ledger {
  clock: SteadyClock,
  calls: CallCount,
  gap: Gap,
  paused_until: Moment,
  changes: Int = 1,  // They're numbered, and the first is the start.
}

pub fn Ledger.new(limit: WindowLimit, spacing: Duration, saved: Saved) -> Ledger {
  clock = SteadyClock.resume(saved.saved_at, saved.machine_time)
  Ledger {
    clock,
    calls: CallCount(limit, saved.calls),
    gap: Gap.after_start(clock.started_at, spacing, limit.per),
    paused_until: saved.paused_until,
  }
}

// `saves.keep_saved` waits on this for something to save, and the first in line waits for room.
pub const ledger_changed = tasks.Notify.new()

// The whole line waits on this one, since it can be too long to wake at each change.
pub const room_lost = tasks.Notify.new()

// A call that's being counted. It has to be given up once it has no time left.
pub unique type Call { pub readonly id: Int } cleanup Allowance.end(id, :cut_off)

pub fn Call.time_left(self) -> Duration { Allowance.time_left(@id) }

// Returns 0s if the limit has room and there's no pause. While calls are open, any other result is
// only the soonest that there could be room.
pub fn Ledger.time_until_room(self) -> Duration {
  now = @clock.now()
  max(@calls.time_until_room(now), @paused_until - now)
}

// Only the first in line books a call, so nobody can take its room before it's sent.
pub fn Ledger.book(edit self, save_time: Duration) -> Call? {
  if @time_until_room() > 0s { return none }

  // The deadline allows for the call's own save, and for one that's already under way.
  sent_by = max(@clock.now() + save_time * 2, @gap.ends_at) + time_to_send
  id = @calls.book(deadline: sent_by + longest_call)
  @note_change()
  Call { id }
}

// What to do with a booked call.
pub type Clearance = send | wait(Duration) | book_again

// The call has to be booked again if a pause has begun, or if it would now outlast the deadline
// that was saved.
pub fn Ledger.begin(edit self, id: Int) -> Clearance {
  if @time_until_room() > 0s or @time_left(id) < longest_call { return :book_again }
  gap_left = @gap.time_left(@clock.now())
  if gap_left > 0s { return :wait(gap_left) }

  @calls.mark_sent(id, @clock.now(), longest_call)
  @gap.begin(@clock.now())
  @warn_the_line()
  :send
}

fn Ledger.time_left(self, id: Int) -> Duration { @calls.time_left(id, @clock.now()) }

pub fn Ledger.end(edit self, id: Int, ending: Ending) {
  if not @calls.end(id, ending, @clock.now()) { return }
  @note_change()
  @warn_the_line()
}

// It never shortens an earlier pause.
pub fn Ledger.pause(edit self, time: Duration) {
  @paused_until = max(@paused_until, @clock.now() + time)
  @note_change()
  @warn_the_line()
}

fn Ledger.warn_the_line(self) {
  if @time_until_room() > 0s { room_lost.wake_all() }
}

fn Ledger.note_change(edit self) {
  @changes += 1
  ledger_changed.wake_all()
}

pub fn Ledger.latest_change(self) -> Int { @changes }

// Returns the latest change's number and the record that has it, or none if that's `saved_change`.
pub fn Ledger.to_save_after(edit self, saved_change: Int) -> (Int, Saved)? {
  // If the machine's clock jumps, that's saved, or the next start would take it for time spent
  // down.
  if @clock.notice_jump() { @note_change() }
  if @changes == saved_change { return none }

  record = Saved {
    calls: @calls.to_save(),
    paused_until: @paused_until,
    saved_at: @clock.now(),
    machine_time: Clock.now(),
  }

  (@changes, record)
}

// Whether no call is open, and nothing has changed since `change`. A call that's booked after this
// can't be sent without another save.
pub fn Ledger.is_settled_at(self, change: Int) -> Bool {
  not @calls.has_open_calls() and @changes == change
}
