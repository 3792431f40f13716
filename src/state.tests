import ./model { ring }

fn region_named(name: Name) -> Region {
  Region { name, polygon: Polygon.of(ring([(0.0, 0.0), (1.0, 0.0), (0.0, 1.0)])) }
}

fn is_allowed(change: fn(edit State)) -> Bool {
  var before = State {}
  before.regions.insert("a", region_named("lane"))
  var after = copy before, tx = saved_state.fake_tx("", Moment.epoch())
  change(edit after)
  saved_state.run_rules(before, after, edit tx)
  tx.broken_rule is none
}

test "a region can be added or removed, but never changes" {
  expect is_allowed(state => state.regions.insert("b", region_named("strait")))
  expect is_allowed(state => { state.regions.remove("a") })
  expect not is_allowed(state => { state.regions.put("a", region_named("strait")) })
}
