// Counts calls by when they ended, in a space that doesn't grow with their number.
import rate_limit { WindowLimit }
import server/store

// Calls that ended close together. They all count for as long as the last one does.
data Group { first: Moment, last: Moment, calls: Size }

// A `rate_limit.Window` does the same job, but can't be saved or carried over to another limit.
pub type Tally { groups: List<Group> = [] }
pub Tally is store.Row

// Room comes back late by up to this part of a period. It mustn't be more than a twentieth.
const groups_per_period = 32

pub fn Tally.new() -> Tally { Tally {} }

pub fn Tally.add(edit self, calls: Size, ended_at: Moment, period: Duration) {
  if calls == 0 { return }
  width = period / groups_per_period
  for edit group in @groups {
    if group.last - width <= ended_at <= group.first + width {
      group.first = min(group.first, ended_at)
      group.last = max(group.last, ended_at)
      group.calls += calls
      return
    }
  }

  @groups.push(Group { first: ended_at, last: ended_at, calls })
}

pub fn Tally.forget_through(edit self, time: Moment) { @groups.retain(group => group.last > time) }

// There may be more calls than the limit, if it has been lowered.
pub fn Tally.time_until_room(self, limit: WindowLimit, now: Moment) -> Duration {
  var newer_calls = 0
  for group in reverse @groups.sorted_by(group => group.last) {
    newer_calls += group.calls
    if newer_calls >= limit.n { return max(group.last + limit.per - now, 0s) }
  }

  0s
}
