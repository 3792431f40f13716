import sim

with Allowance = Ledger(WindowLimit { n: 2, per: 1m }, 0s)

const hold_after_start = 1s

fn call_for(time: Duration) {
  call = wait_for_room()
  _ = tasks.sleep(time)
  call.end(:over)
}

fn expect_room_after(time: Duration) {
  began = Clock.monotonic()
  wait_for_room().end(:never_left)
  expect time <= Clock.monotonic() - began < time + 10ms
}

test "a call counts until a period after it has ended" {
  tasks.all(() => call_for(10s), () => call_for(5s))
  expect_room_after(55s)
}

test "a call that's still open counts, however long it takes" {
  tasks.all(
    () => call_for(5m),
    () => call_for(9m),
    () => {
      _ = tasks.sleep(1m + hold_after_start)
      expect_room_after(5m)
    },
  )
}

test "a call that never left makes room at once" {
  call_for(1s)
  call = wait_for_room()
  _ = tasks.sleep(1s)
  call.end(:never_left)
  expect_room_after(0s)
}

test "a caller who gives up waiting takes no room, and doesn't hold up the line" {
  for _ in 0..2 { call_for(0s) }
  tasks.cancel_when(() => { expect wait_for_room() fails _ }, () => { _ = tasks.sleep(10s) })
  expect_room_after(50s)
}

test "a caller who can't wait until there's room fails at once" {
  for _ in 0..2 { call_for(0s) }
  _ = tasks.within(59s, () => { expect wait_for_room() fails _ })
  expect_room_after(1m)
}

test "a pause holds up calls, and a shorter one doesn't end it" {
  Allowance.pause(20s)
  Allowance.pause(5s)
  expect_room_after(20s)
}

test "a call that's cut off by a panic counts until a period after its deadline" {
  sim.allow_panics(2)
  for _ in 0..2 {
    tasks.isolated(() => {
      _call = wait_for_room() catch _ { return }
      panic("on purpose")
    }) catch _ {}
  }

  expect_room_after(10s + 1m)
}

test "callers get room in the order that they came" {
  began = Clock.monotonic()
  minutes = tasks.map_index(6, nth => {
    _ = tasks.sleep(1ms * nth)
    call_for(0s)
    (Clock.monotonic() - began).seconds() / 60
  })

  expect minutes == [0, 0, 1, 1, 2, 2]
}
