import rate_limit { WindowLimit }
import sim
import ./allowance { Ledger, Saved }
import ./saves { keep_saved }
import ./tally { Tally }

const limit = WindowLimit { n: 2, per: 1m }

with Allowance = Ledger(limit, 0s, Saved {}), Saves = saves.Progress {}, Line = new_line()

// Runs `f` once the hold after the start is over, with a disk on which every save works.
fn while_saving(f: fn() fails error.Error | OutOfTime) {
  _ = tasks.sleep(1s)
  tasks.cancel_when(f, () => keep_saved(_ => {}))
}

fn call_for(time: Duration) {
  call = wait_for_room()
  _ = tasks.sleep(time)
  end_call(call, :over)
}

fn expect_room_after(time: Duration) {
  began = Clock.monotonic()
  end_call(wait_for_room(), :never_left)
  expect time <= Clock.monotonic() - began < time + 10ms
}

test "a call counts until a period after it has ended" {
  while_saving(() => {
    tasks.all(() => call_for(10s), () => call_for(5s))
    expect_room_after(55s)
  })
}

test "a call that's still open counts, however long it takes" {
  while_saving(() => {
    tasks.all(
      () => call_for(5m),
      () => call_for(9m),
      () => {
        _ = tasks.sleep(1m)
        expect_room_after(5m)
      },
    )
  })
}

test "a call that never left makes room at once" {
  while_saving(() => {
    call_for(1s)
    call = wait_for_room()
    _ = tasks.sleep(1s)
    end_call(call, :never_left)
    expect_room_after(0s)
  })
}

test "a caller who gives up waiting takes no room, and doesn't hold up the line" {
  while_saving(() => {
    for _ in 0..2 { call_for(0s) }
    tasks.cancel_when(
      () => { expect wait_for_room() fails OutOfTime {} },
      () => { _ = tasks.sleep(10s) },
    )
    expect_room_after(50s)
  })
}

test "a caller who can't wait until there's room fails at once" {
  while_saving(() => {
    for _ in 0..2 { call_for(0s) }
    _ = tasks.within(59s, () => { expect wait_for_room() fails OutOfTime {} })
    expect_room_after(1m)
  })
}

test "a pause holds up calls, and a shorter one doesn't end it" {
  while_saving(() => {
    Allowance.pause(20s)
    Allowance.pause(5s)
    expect_room_after(20s)
  })
}

test "a call that's cut off by a panic counts until a period after its deadline" {
  while_saving(() => {
    sim.allow_panics(2)
    for _ in 0..2 {
      tasks.isolated(() => {
        _call = wait_for_room() catch _ { return }
        panic("on purpose")
      }) catch _ {}
    }

    expect_room_after(10s + 1m)
  })
}

test "callers get room in the order that they came" {
  while_saving(() => {
    began = Clock.monotonic()
    minutes = tasks.map_index(6, nth => {
      _ = tasks.sleep(1ms * nth)
      call_for(0s)
      (Clock.monotonic() - began).seconds() / 60
    })

    expect minutes == [0, 0, 1, 1, 2, 2]
  })
}

// The first save of a call takes this long, and the others take no time.
fn with_slow_save(time: Duration, f: fn() fails error.Error | OutOfTime) {
  _ = tasks.sleep(1s)
  tasks.cancel_when(f, () => {
    var is_first = true
    keep_saved(record => {
      if record.calls != Tally() and replace(edit is_first, false) { _ = tasks.sleep(time) }
    })
  })
}

test "a call isn't let out until it's saved, and a slow save doesn't shorten the next gap"
    with Allowance = Ledger(limit, 100ms, Saved {}) {
  with_slow_save(3s, () => {
    began = Clock.monotonic()
    times = tasks.map_index(2, _ => {
      _call = wait_for_room()
      Clock.monotonic() - began
    })

    expect times[0] >= 3s and times[1] - times[0] >= 100ms
  })
}

test "a pause that begins while a call is being saved holds that call up too" {
  with_slow_save(3s, () => {
    tasks.all(
      () => expect_room_after(21s),
      () => {
        _ = tasks.sleep(1s)
        Allowance.pause(20s)
      },
    )
  })
}

test "a save that hangs fails its call" {
  with_slow_save(1h, () => { expect wait_for_room() fails error.Error { status: 503, .. } })
}

test "a call has its whole 10 seconds when it's let out, however long its save took" {
  with_slow_save(each(0s, 50ms, 150ms, 3s, 9900ms), () => {
    expect wait_for_room().time_left() == 10s
  })
}
