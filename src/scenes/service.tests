// Runs the real service on a simulated network, disk and clock. A test that does so is a scene.
import server/scenarios { Peers, kill, peer_address, power_loss, start }
import ../main
import ./fake_upstream { FakeUpstream, upstream_limit }

with scenarios, Peers = FakeUpstream {}

pub const hold_after_start = 1s

pub fn with_settings(settings: [Str], scene: fn()) {
  url = "UPSTREAM_URL={peer_address("upstream")}"
  scenarios.run(main.main, settings: [url[..]] + settings, scene)
}

pub fn with_server(scene: fn()) { with_settings(["UPSTREAM_LIMIT={upstream_limit}"], scene) }

// Runs a scene in which the service and the upstream have the same limit.
pub fn with_limit(limit: Int, period: Duration, scene: fn()) {
  Peers.limit = limit
  Peers.period = period
  with_settings(["UPSTREAM_LIMIT={limit}", "UPSTREAM_PERIOD={period}"], scene)
}

// The service is told no limit, and the upstream has the one that README.md gives as the default.
pub fn with_default_limit(scene: fn()) {
  Peers.limit = 10
  with_settings([], scene)
}

pub type Shutdown = crash | lose_power | stop

pub fn restart_after(shutdown: Shutdown) {
  match shutdown {
    :crash => kill()
    :lose_power => power_loss()
    :stop => scenarios.send_sigterm()
  }

  start([])
}
