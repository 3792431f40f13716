// Keeps a gap between one call to the upstream and the next.

// This keeps the gap after the last process's last call, even if it saved no count.
const longest_hold_after_start = 1s

pub type Gap { spacing: Duration, pub readonly ends_at: Moment }

pub fn Gap.after_start(started_at: Moment, spacing: Duration, period: Duration) -> Gap {
  Gap { spacing, ends_at: started_at + min(period, longest_hold_after_start) }
}

pub fn Gap.time_left(self, now: Moment) -> Duration { max(@ends_at - now, 0s) }

// The extra fiftieth is for a call that takes a moment longer to leave than the next one does.
pub fn Gap.begin(edit self, now: Moment) { @ends_at = now + @spacing + @spacing / 50 }
