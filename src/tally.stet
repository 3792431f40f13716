// Counts calls by when they ended, in a space that doesn't grow with their number.
import rate_limit { WindowLimit }
import server/store

// Calls that ended close together. They all count for as long as the last one does.
data Group { first: Moment, last: Moment, calls: Size }

// A `rate_limit.Window` does the same job, but can't be saved or carried over to another limit.
pub type Tally { groups: List<Group> = [] }
pub Tally is store.Row

// Room comes back late by up to this part of a period. It mustn't be more than a twentieth.
const groups_per_period = 32

pub fn Tally.new() -> Tally { Tally {} }

// How many calls are taken to have ended after `time`.
spec fn Tally.calls_after(self, time: Moment) -> Int {
  @groups.sum(group => if group.last > time { group.calls } else { 0 })
}

pub fn Tally.add(edit self, calls: Size, ended_at: Moment, period: Duration) {
  // No call is lost, or taken to have ended before it did.
  claim every time: Moment {
    @calls_after(time) >= (old self).calls_after(time) + if ended_at > time { calls } else { 0 }
  }

  if calls == 0 { return }
  width = period / groups_per_period
  for edit group in @groups {
    if group.last - width <= ended_at <= group.first + width {
      group.first = min(group.first, ended_at)
      group.last = max(group.last, ended_at)
      group.calls += calls
      return
    }
  }

  @groups.push(Group { first: ended_at, last: ended_at, calls })
}

pub fn Tally.forget_through(edit self, time: Moment) {
  claim every later: Moment {
    if later >= time { @calls_after(later) == (old self).calls_after(later) }
  }

  @groups.retain(group => group.last > time)
}

// There may be more calls than the limit, if it has been lowered.
pub fn Tally.time_until_room(self, limit: WindowLimit, now: Moment) -> Duration {
  require limit.n >= 1
  claim (result == 0s) == (@calls_after(now - limit.per) < limit.n)

  period_start = now - limit.per
  counted = @groups.filter(group => group.last > period_start)
  var calls = counted.sum(group => group.calls), wait = 0s
  for group in counted.sorted_by(group => group.last) {
    if calls < limit.n { break }
    calls -= group.calls
    wait = group.last - period_start
  }

  wait
}
