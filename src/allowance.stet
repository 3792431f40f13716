// Keeps to the upstream's limit, however long a call takes to reach it, and to its pauses.
//
// The upstream counts a call when it arrives, which may be at any time until its reply comes. So
// here a call counts from before it's sent until a whole period after it has ended.
import rate_limit { WindowLimit }
import semaphore { Semaphore }
import tasks
import ./tally { Tally }

const longest_call = 10s

pub locked port Allowance = Ledger {
  line_up,
  time_until_room,
  time_until_call,
  time_left,
  begin,
  end,
  pause,
}

// Its times are by `now`, and not by the machine's clock.
pub type Ledger {
  limit: WindowLimit,
  spacing: Duration,
  line: Semaphore,
  started_at: Moment,
  started: MonotonicTime,
  open: Map<Int, Moment> = Map(),  // each call's deadline, by its id
  ended: Tally = Tally(),
  next_id: Int = 0,
  next_call_at: Moment,
  paused_until: Moment = Moment.epoch(),
}

// Call this once the data is open, which shows that the process before this one has ended.
pub fn Ledger.new(limit: WindowLimit, spacing: Duration) -> Ledger {
  started_at = Clock.now()

  // That process's last calls may have arrived close together, if some were slow to connect.
  hold = max(spacing, min(limit.per, 1s))
  Ledger {
    limit,
    spacing,
    line: Semaphore.new(1),
    started_at,
    started: Clock.monotonic(),
    next_call_at: started_at + hold,
  }
}

// This runs steadily, even if the machine's clock is changed.
fn Ledger.now(self) -> Moment { @started_at + (Clock.monotonic() - @started) }

const call_ended = tasks.Notify.new()
const room_lost = tasks.Notify.new()

// A call that's `:cut_off` may still be on its way, so it's taken to end at its deadline.
pub type Ending = never_left | over | cut_off

// A call that's being counted. It has to be given up once it has no time left.
pub unique type Call { id: Int } cleanup Allowance.end(id, :cut_off)

pub fn Call.time_left(self) -> Duration { Allowance.time_left(@id) }

pub fn Call.end(take self, ending: Ending) { Allowance.end(@id, ending) }

// Callers are served in the order that they came. Wherever one is in line, it fails as soon as it's
// clear that there will be no room before its deadline.
pub fn wait_for_room() -> Call fails tasks.CancelReason {
  tasks.cancel_when(
    () => semaphore.with_permit_from(request => Allowance.line_up(request), take_turn),
    () => {
      _ = room_lost.wait_until(() => Allowance.time_until_room() > tasks.deadline_left())
    },
  )
}

fn take_turn() -> Call fails tasks.CancelReason {
  loop {
    if tasks.cancel_reason() is some(reason) { fail reason }
    if Allowance.begin() is some(call) { return call }

    // Room comes sooner than that if an open call turns out never to have left.
    _ = call_ended.wait_until(Allowance.time_until_call(), () => Allowance.time_until_call() == 0s)
  }
}

fn Ledger.line_up(edit self, request: semaphore.Request) -> semaphore.Response {
  @line.handle(request)
}

// Returns 0s if the limit has room and there's no pause. While calls are open, any other result is
// only the soonest that there could be room.
pub fn Ledger.time_until_room(self) -> Duration {
  now = @now()
  var calls = copy @ended
  calls.add(@open.size, now, @limit.per)
  max(calls.time_until_room(@limit, now), @paused_until - now)
}

fn Ledger.time_until_call(self) -> Duration { max(@time_until_room(), @next_call_at - @now()) }

fn Ledger.time_left(self, id: Int) -> Duration {
  deadline = @open.get(id) else return 0s
  deadline - @now()
}

fn Ledger.begin(edit self) -> Call? {
  if @time_until_call() > 0s { return none }

  // The margin is for a call that takes a moment longer to leave than the next one does.
  @next_call_at = @now() + @spacing + @spacing / 50
  @next_id +%= 1
  @open[@next_id] = @now() + longest_call
  @warn_the_line()
  Call { id: @next_id }
}

fn Ledger.end(edit self, id: Int, ending: Ending) {
  deadline = @open.swap_remove(id) else return
  now = @now()
  @ended.forget_through(now - @limit.per)
  match ending {
    :never_left => {}
    :over => @ended.add(1, now, @limit.per)
    :cut_off => @ended.add(1, max(now, deadline), @limit.per)
  }

  call_ended.wake_all()
  @warn_the_line()
}

// It never shortens an earlier pause.
pub fn Ledger.pause(edit self, time: Duration) {
  @paused_until = max(@paused_until, @now() + time)
  @warn_the_line()
}

fn Ledger.warn_the_line(self) {
  if @time_until_room() > 0s { room_lost.wake_all() }
}
