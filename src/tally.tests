import random

const start = Moment.from_seconds(1_800_000_000)

// The model, which keeps the time at which each call ended.
fn has_room(ends: [Moment], limit: WindowLimit, time: Moment) -> Bool {
  ends.count(end => time < end + limit.per) < limit.n
}

test "room never comes back early, nor more than a twentieth of a period late" (seed: u64) {
  var rng = random.new(seed), tally = Tally(), ends = List<Moment>(), now = start
  period = [20us, 1s, 1h, 24h * 365][rng.below(4)]
  longest_step = period / [1, 10, 100][rng.below(3)]
  for _ in 0..100 {
    now += 1us * rng.between(0, longest_step.micros())
    tally.forget_through(now - period)

    // Some calls count as ending later, so they come out of order.
    end = now + if rng.chance(0.2) { 1us * rng.below(period.micros()) } else { 0s }
    calls = rng.below(3)
    tally.add(calls, end, period)
    ends.grow_by(calls, end)

    limit = WindowLimit { n: rng.between(1, 40), per: period }
    wait = tally.time_until_room(limit, now)
    expect wait >= 0s and has_room(ends, limit, now + wait)
    if wait > 0s {
      expect not has_room(ends, limit, now + wait - period / 20 - 1us)
    }
  }
}

test "a million calls a month take a few dozen groups, and are all counted" {
  limit = WindowLimit { n: 1_000_000, per: 24h * 30 }
  step = limit.per / 100_000
  var tally = Tally(), now = start
  for nth in 0..150_000 {
    now += step
    tally.forget_through(now - limit.per)
    tally.add(10, now, limit.per)
    expect tally.groups.size <= 34
    if nth == 99_998 { expect tally.time_until_room(limit, now) == 0s }
    if nth == 99_999 { expect tally.time_until_room(limit, now) > 0s }
  }
}
