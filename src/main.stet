// A service that stores regions of the globe, and finds the map tiles that cover them. NOTES.md
// lists the rules that must always hold.

import client
import cores
import settings
import system
import server/auth
import server/config
import server/http
import server/saved_state
import ./allowance { Allowance, Ledger }
import ./regions
import ./saves { Saves }
import ./state { database }
import ./tiles
import ./turns { Line }
import ./upstream { TileCache, TileServer }

// Whatever route is added, it reaches the upstream only through the cache and then the rate limit.
claim never uses Http.send except [TileServer.fetch]
claim never uses TileServer.fetch except [TileCache.image]

fn add_routes(edit router: http.Router<()>) {
  regions.add_routes(edit router)
  tiles.add_routes(edit router)
  router.background(() => saves.keep_saved(state.save_allowance))
  router.health("/healthz", () => true)
}

fn main() {
  claim before Ledger.new(limit, spacing, _) {
    any TileServer.from_settings() returned server {
      limit == server.limit and spacing == server.spacing
    }
  }

  system.private_file_modes()  // so that this machine's other users can't read what it saves
  host = settings.host("HOST") else "127.0.0.1"
  port = settings.port("PORT") else 8080
  tile_server = TileServer.from_settings()
  http_config = http.Config { max_body: 1 << 20 }

  // Check the settings first, since opening the data may upgrade it, and that can't be undone.
  http_config.validate(host)
  with saved_state.Store = database.open() {
    ledger = Ledger(tile_server.limit, tile_server.spacing, database.state().allowance)
    tile_cache = TileCache(tile_server)
    with Allowance = take ledger, Saves = saves.Progress {}, Line = turns.new_line() {
      cores.each(config.core_count(port), _ => {
        with settings.Given = settings.give(copy tile_cache), Http = client.new_pool() {
          http.serve(
            host,
            port,
            http_config,
            auth.no_sign_in,
            tiles.errors,
            add_routes,
            store: database.upkeep(),
          )
        }
      })
    }
  }
}
