// A clock that runs steadily, even if the machine's is changed, and carries on after a restart.

// Two readings of the clocks never agree exactly, so a smaller change isn't taken for a jump.
const least_jump = 100ms

pub type SteadyClock {
  pub readonly started_at: Moment,
  started: MonotonicTime,
  machine_ahead_by: Duration = 0s,  // when the machine's clock last jumped
}

// Carries on from a clock that read `saved_at` when the machine's read `machine_time`.
pub fn SteadyClock.resume(saved_at: Moment, machine_time: Moment) -> SteadyClock {
  // Only the machine's clock can say how long we were down. If it went back, no time has passed.
  time_down = max(Clock.now() - machine_time, 0s)
  SteadyClock { started_at: saved_at + time_down, started: Clock.monotonic() }
}

pub fn SteadyClock.now(self) -> Moment { @started_at + (Clock.monotonic() - @started) }

// Returns true once for each jump of the machine's clock.
pub fn SteadyClock.notice_jump(edit self) -> Bool {
  ahead_by = Clock.now() - @now()
  if (ahead_by - @machine_ahead_by).abs() < least_jump { return false }
  @machine_ahead_by = ahead_by
  true
}
