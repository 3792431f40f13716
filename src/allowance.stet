// Keeps to the upstream's limit, however long a call takes to reach it, and to its pauses.
//
// The upstream counts a call when it arrives, which may be at any time until its reply comes. So
// here a call counts from before it's sent until a whole period after it has ended.
import rate_limit { Window, WindowLimit }
import semaphore { Semaphore }
import tasks

pub locked port Allowance = Ledger { line_up, time_until_room, time_until_call, begin, end, pause }

pub type Ledger {
  limit: WindowLimit,
  spacing: Duration,
  line: Semaphore,
  open: Set<Int> = Set(),
  ended: Window = Window.new(),
  next_id: Int = 0,
  next_call_at: MonotonicTime,
  paused_until: MonotonicTime = MonotonicTime.distant_past(),
}

// Call this once the data is open, which shows that the process before this one has ended.
pub fn Ledger.new(limit: WindowLimit, spacing: Duration) -> Ledger {
  // That process's last calls may have arrived close together, if some were slow to connect.
  hold = max(spacing, min(limit.per, 1s))
  Ledger { limit, spacing, line: Semaphore.new(1), next_call_at: Clock.monotonic() + hold }
}

const call_ended = tasks.Notify.new()
const room_lost = tasks.Notify.new()

// A call that's being counted, until it's dropped.
pub unique type Call { id: Int } cleanup Allowance.end(id, true)

// Stops counting a call that never left.
pub fn Call.withdraw(take self) { Allowance.end(@id, false) }

// Callers are served in the order that they came. Wherever one is in line, it fails as soon as it's
// clear that there will be no room before its deadline.
pub fn wait_for_room() -> Call fails tasks.CancelReason {
  tasks.cancel_when(
    () => semaphore.with_permit_from(request => Allowance.line_up(request), take_turn),
    () => {
      _ = room_lost.wait_until(() => Allowance.time_until_room() > tasks.deadline_left())
    },
  )
}

fn take_turn() -> Call fails tasks.CancelReason {
  loop {
    if tasks.cancel_reason() is some(reason) { fail reason }
    if Allowance.begin() is some(call) { return call }

    // Room comes sooner than that if a call is withdrawn.
    _ = call_ended.wait_until(Allowance.time_until_call(), () => Allowance.time_until_call() == 0s)
  }
}

fn Ledger.line_up(edit self, request: semaphore.Request) -> semaphore.Response {
  @line.handle(request)
}

// Returns 0s if the limit has room and there's no pause. While calls are open, any other result is
// only the soonest that there could be room.
pub fn Ledger.time_until_room(self) -> Duration {
  now = Clock.monotonic()
  pause = max(@paused_until - now, 0s)
  if @ended.remaining(@limit, now) > @open.size { return pause }
  if @ended.is_idle(@limit, now) { return max(pause, @limit.per) }
  max(pause, @ended.time_until_refill(@limit, now))
}

fn Ledger.time_until_call(self) -> Duration {
  max(@time_until_room(), @next_call_at - Clock.monotonic())
}

fn Ledger.begin(edit self) -> Call? {
  if @time_until_call() > 0s { return none }

  // The margin is for a call that takes a moment longer to leave than the next one does.
  @next_call_at = Clock.monotonic() + @spacing + @spacing / 50
  @next_id +%= 1
  _ = @open.add(@next_id)
  @warn_the_line()
  Call { id: @next_id }
}

fn Ledger.end(edit self, id: Int, was_sent: Bool) {
  if not @open.swap_remove(id) { return }

  // The window has room for it, since that was kept while it was open.
  if was_sent { _ = @ended.try_take(@limit, Clock.monotonic()) }
  call_ended.wake_all()
  @warn_the_line()
}

// It never shortens an earlier pause.
pub fn Ledger.pause(edit self, time: Duration) {
  @paused_until = max(@paused_until, Clock.monotonic() + time)
  @warn_the_line()
}

fn Ledger.warn_the_line(self) {
  if @time_until_room() > 0s { room_lost.wake_all() }
}
