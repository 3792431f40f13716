// Lets viewers who want the same tile at once share one fetch.
//
// `server/cached` can do that too, but it drops the answer if the viewer who fetched it has gone,
// and gives everyone that viewer's refusal if they ran out of time.
import error
import tasks { Notify }
import ./grid { Tile }
import ./pictures { Image }
import ./turns { OutOfTime }

pub locked port Sharing = Waiters { join, leave, is_ready, outcome_for, hand_out }
default Sharing = Waiters {}

pub type Outcome = found(Image?) | failed(error.Error)

// Each viewer is known by the key that wakes them.
pub type Waiters {
  lines: Map<Tile, List<Notify>> = Map(),  // The first in each line fetches for the others.
  outcomes: Map<Notify, Frozen<Outcome>> = Map(),
}

pub unique type Waiter { tile: Tile, key: Notify } cleanup Sharing.leave(tile, key)

// Only one caller at a time runs `fetch` for a tile, and all who are waiting get what comes of it.
// If that caller is out of time, they alone fail, and the next one takes over.
pub fn share(tile: Tile, fetch: fn() -> Image? fails error.Error | OutOfTime) -> Image?
    fails error.Error | OutOfTime {
  waiter = Sharing.join(tile)
  if not waiter.key.wait_until(() => Sharing.is_ready(tile, waiter.key)) { fail OutOfTime {} }

  outcome = Sharing.outcome_for(waiter.key) else fetch_for_all(tile, fetch)
  match outcome.into_owned() {
    :found(image) => image
    :failed(failure) => fail failure
  }
}

fn fetch_for_all(tile: Tile, fetch: fn() -> Image? fails error.Error | OutOfTime) -> Frozen<Outcome>
    fails OutOfTime {
  outcome = Frozen.of(Outcome.found(fetch()) catch error.Error(failure) { Outcome.failed(failure) })
  Sharing.hand_out(tile, outcome)
  outcome
}

fn Waiters.join(edit self, tile: Tile) -> Waiter {
  key = Notify.new()
  @lines.get_or_insert(tile, []).push(key)
  Waiter { tile, key }
}

fn Waiters.leave(edit self, tile: Tile, key: Notify) {
  _ = @outcomes.swap_remove(key)
  edit line = @lines.get(tile) else return
  line.retain(other => other != key)
  if line.first() is some(first) { first.wake_all() } else { _ = @lines.swap_remove(tile) }
}

fn Waiters.is_ready(self, tile: Tile, key: Notify) -> Bool {
  @outcomes.has(key) or (@lines.get(tile) is some(line) and line.first() == key)
}

fn Waiters.outcome_for(self, key: Notify) -> Frozen<Outcome>? { @outcomes.get(key) }

// It ends the line, so whoever asks next starts afresh, and no failure is kept.
fn Waiters.hand_out(edit self, tile: Tile, outcome: Frozen<Outcome>) {
  line = @lines.swap_remove(tile) else return
  for at, key in line {
    if at == 0 { continue }
    @outcomes[key] = outcome
    key.wake_all()
  }
}
