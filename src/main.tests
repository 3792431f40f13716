// The scenes that test the running service are in src/scenes.
import server/scenarios { Peers, peer_address, run_command }
import ./scenes/fake_upstream { FakeUpstream }

with scenarios, Peers = FakeUpstream {}

test "the service doesn't start with an upstream or a limit that it can't use" {
  name_and_value = each(
    "UPSTREAM_URL=",
    "UPSTREAM_LIMIT=0",
    "UPSTREAM_LIMIT=many",
    "UPSTREAM_PERIOD=0s",
    "UPSTREAM_PERIOD=60",
    "UPSTREAM_PERIOD=8761h",
  )

  settings: [Str] = ["UPSTREAM_URL={peer_address("upstream")}", name_and_value]
  scenarios.run(main, autostart: false, settings: settings, () => {
    refusal = run_command("")
    expect refusal.exit_code == 2 and refusal.stderr.contains(name_and_value.cut('=').0)
  })
}
