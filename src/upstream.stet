// The upstream tile server, which the routes can reach only through a cache.
import error
import json { Json }
import settings
import web
import server/cached
import ./grid { Tile }

pub const max_tile_bytes = 1 << 20

pub type TileServer { api: web.Client }

pub data Image is Json { content_type: Text, data: List<u8> }

pub fn TileServer.from_settings() -> TileServer {
  url = settings.url("UPSTREAM_URL") else fail settings.invalid("UPSTREAM_URL", "it isn't set")
  TileServer { api: web.Client { site: web.site(url) } }
}

// Copies of recent tiles. Callers who want the same new tile at once share one fetch.
pub type TileCache = cached.Cache<TileServer>

pub TileServer is cached.Source {
  name = "tiles"
  ttl = 1h

  fn answer(self, tile: Tile) -> Image? { @fetch(tile) }
}

// Returns none if the upstream says that it has no such tile.
fn TileServer.fetch(self, tile: Tile) -> Image? fails error.Error {
  call = web.Request { max_body: max_tile_bytes, decompress: true }
  response = @api.request(
    "/{tile.z}/{tile.x}/{tile.y}.png",
    call,
  ) catch error.Error { cause: :missing, .. } {
    return none
  }

  if response.status == 204 { return none }

  Image {
    content_type: response.header("content-type") else "image/png",
    data: response.full_body(),
  }
}
