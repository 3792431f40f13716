// The calls that count toward the upstream's limit: those that are open, and those that have ended.
import rate_limit { WindowLimit }
import ./tally { Tally }

// A call that's `:cut_off` may still be on its way, so it's taken to end at its deadline.
pub type Ending = never_left | over | cut_off

pub type CallCount {
  limit: WindowLimit,
  ended: Tally,
  open: Map<Int, Moment> = Map(),  // each call's deadline, by its id
  booked: Int? = none,             // the open call that hasn't been sent yet
  next_id: Int = 0,
}

pub fn CallCount.new(limit: WindowLimit, ended: Tally) -> CallCount { CallCount { limit, ended } }

// Calls that have been sent and are still open are taken to end now.
pub fn CallCount.time_until_room(self, now: Moment) -> Duration {
  var calls = copy @ended
  calls.add(@open.size - if @booked is none { 0 } else { 1 }, now, @limit.per)
  calls.time_until_room(@limit, now)
}

pub fn CallCount.time_left(self, id: Int, now: Moment) -> Duration {
  deadline = @open.get(id) else return 0s
  deadline - now
}

pub fn CallCount.has_open_calls(self) -> Bool { not @open.is_empty() }

// Opens a call that hasn't been sent yet, and returns its id.
pub fn CallCount.book(edit self, deadline: Moment) -> Int {
  @next_id +%= 1
  @open[@next_id] = deadline
  @booked = @next_id
  @next_id
}

// The call's deadline is never put off, since it may have been saved.
pub fn CallCount.mark_sent(edit self, id: Int, now: Moment, time_allowed: Duration) {
  @booked = none
  @open[id] = now + min(@time_left(id, now), time_allowed)
}

// Returns false if the call had already ended.
pub fn CallCount.end(edit self, id: Int, ending: Ending, now: Moment) -> Bool {
  deadline = @open.swap_remove(id) else return false
  @ended.forget_through(now - @limit.per)
  if @booked == id {
    @booked = none
  } else {
    match ending {
      :never_left => {}
      :over => @ended.add(1, now, @limit.per)
      :cut_off => @ended.add(1, max(now, deadline), @limit.per)
    }
  }

  true
}

// If the process dies, that cuts off its open calls, so they're saved as ending at their deadlines.
pub fn CallCount.to_save(self) -> Tally {
  var calls = copy @ended
  for _, deadline in @open { calls.add(1, deadline, @limit.per) }
  calls
}
