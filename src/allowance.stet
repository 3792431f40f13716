// Keeps to the upstream's limit, however long a call takes to reach it.
//
// The upstream counts a call when it arrives, which may be at any time until its reply comes. So
// here a call counts from before it's sent until a whole period after it has ended.
import rate_limit { Window, WindowLimit }
import semaphore { Semaphore }
import tasks

pub locked port Allowance = Ledger { line_up, time_until_room, begin, end }

pub type Ledger {
  limit: WindowLimit,
  line: Semaphore,
  open: Set<Int> = Set(),
  ended: Window = Window.new(),
  next_id: Int = 0,
}

pub fn Ledger.new(limit: WindowLimit) -> Ledger { Ledger { limit, line: Semaphore.new(1) } }

const call_ended = tasks.Notify.new()

// A call that's being counted, until it's dropped.
pub unique type Call { id: Int } cleanup Allowance.end(id, true)

// Stops counting a call that never left.
pub fn Call.withdraw(take self) { Allowance.end(@id, false) }

// Callers are served in the order that they came.
pub fn wait_for_room() -> Call fails tasks.CancelReason {
  semaphore.with_permit_from(
    request => Allowance.line_up(request),
    () => {
      loop {
        if Allowance.begin() is some(call) { return call }

        // Room comes sooner than that if a call is withdrawn.
        delay = Allowance.time_until_room()
        _ = call_ended.wait_until(delay, () => Allowance.time_until_room() == 0s)
        if tasks.cancel_reason() is some(reason) { fail reason }
      }
    },
  )
}

fn Ledger.line_up(edit self, request: semaphore.Request) -> semaphore.Response {
  @line.handle(request)
}

// Returns 0s if there's room now. Otherwise it's only the soonest that there could be.
fn Ledger.time_until_room(self) -> Duration {
  now = Clock.monotonic()
  if @ended.remaining(@limit, now) > @open.size { return 0s }
  if @ended.is_idle(@limit, now) { @limit.per } else { @ended.time_until_refill(@limit, now) }
}

fn Ledger.begin(edit self) -> Call? {
  if @time_until_room() > 0s { return none }
  @next_id +%= 1
  _ = @open.add(@next_id)
  Call { id: @next_id }
}

fn Ledger.end(edit self, id: Int, was_sent: Bool) {
  if not @open.swap_remove(id) { return }

  // The window has room for it, since that was kept while it was open.
  if was_sent { _ = @ended.try_take(@limit, Clock.monotonic()) }
  call_ended.wake_all()
}
