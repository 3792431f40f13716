# Notes

## Open questions
- Should a pause begin as soon as its headers arrive? Today it begins when its reply ends, so if the
  body stalls, other calls can be sent for up to 10 seconds first. I took that for a pause that
  can't be read yet.

## Rules that must always hold
1. No piece of my polygon spans more than 180 degrees of longitude, or crosses the 180th meridian.
2. The pieces together are my polygon, with nothing lost and nothing added.
3. A piece's box contains every point of the piece, even where an edge bulges toward a pole.
4. The columns for a span are all on the map, and none comes twice. There are as many as the span
   has, or 2^z if it's wider than the world. Across the seam they're at both ends, with none between.
5. With either fit, every point of my region is on one of the tiles that I'm given, and I'm given no
   tile twice.
6. The upstream is never called more often than it allows, or during a pause that it asked for,
   whatever becomes of the viewer, and however the service is stopped or restarted. A pause is
   obeyed in full, however long. Only one that can't be read or saved, or that arrived just as the
   service crashed, may be lost. Old data and restored backups don't know of calls that they never
   recorded. Nor is the upstream called for a tile that we had a copy of when it was asked for.
7. A region that I was told is saved is still there after a crash, and one that I was told is
   deleted stays deleted.
8. A saved region never changes, so its tiles stay the same while I page through them.
9. `fit=shape` never chooses a tile that's more than 10 centimetres on the ground from my region.
   Unless it's in the margin that I asked for, I'm not given one, and my request spends no upstream
   call on one. A top or bottom tile is taken to reach the pole.
10. A count is exactly the number of tiles that I get by paging through that cover.
11. With `margin=N`, I can pan N tiles across and N tiles up or down from any tile that the fit
    chose, and I'm given every tile that I pass over. I'm given no others.
12. With no margin, or `margin=0`, I get just the fit's tiles, and margins cost me no time.
13. A tile that arrives is kept, and isn't fetched again for any viewer who was waiting for it,
    whatever has become of the viewer that the call was sent for.
14. Only a picture is served or kept as a tile: a PNG, a JPEG, a GIF or a WebP, going by its first
    bytes and not its label.

## Other rules
- There are no accounts, so anyone who can reach the service can read, add and delete any region.
- No viewer has a share of the upstream's calls, or a quota of regions. One who asks for 300 new
  tiles at once keeps the others waiting for half a minute, and one who keeps adding the largest
  regions can fill the memory, until regions can't be added or shown.
- A region is one ring, with no holes. It's the side that holds no pole, whichever way the ring
  runs. If each side holds one, it's the smaller side, or the northern one if they're equal, or
  as close as README.md says.
- A ring through both poles is the side that's narrower at the poles, even if that's the larger one.
- A polygon that's still over 180 degrees wide once it's cut at the 180th meridian is cut at the
  prime meridian too.
- Positions are rounded to 0.0000001 degrees, about a centimetre. So is a corner that's made by a
  cut. A box is rounded outward, and holds its part of the polygon as it was before that rounding.
- Cutting moves an edge by two centimetres or so at most. For that, an edge that's still over 150
  degrees long once it's cut gets an extra corner on the way.
- A longitude outside -180 to 180 wraps, and an edge always goes the short way round. So a box that's
  180 degrees wide or more needs corners along the way.
- Repeated corners are dropped, so a ring may end with its first corner or not. One with fewer than
  three different corners, or with an edge between opposite points of the globe, gets 400.
- An edge between opposite meridians passes over the nearer pole. A corner on a pole becomes two in
  a piece, one on each edge's meridian.
- A ring may cross or overlap itself, and whatever it winds round is inside. Its pieces may then
  overlap. Ground that it winds round twice is inside, but where it winds once each way, they
  cancel. A spike with no width that lies exactly along a cut is a piece of its own.
- Only a piece's corners are projected. Its edges are still great circles, which curve on the map.
- The map ends at about 85.05 degrees north and south. Whatever is beyond is projected onto that
  edge, and covered by the row of tiles there, at the longitudes where it lies.
- A box cover is all the tiles under the pieces' boxes, so it can have some that the polygon doesn't
  touch. A box that ends exactly on a tile's border doesn't take the tile beyond.
- A shape cover is those of the box cover's tiles that any point of the region's inside or edges is
  on, even a spike with no width. One that the region only meets on its border is listed. Whether a
  tile is listed never depends on the page, its limit or a restart.
- A ring that passes through a pole touches that row of tiles from the meridian that it arrives by
  to the one that it leaves by. So neither fit has an empty column.
- An empty `fit` gets 400, like any other that isn't `box` or `shape`.
- A `margin` that isn't a whole number from 0 to 8 gets 400, and so does an empty one.
- A margin goes on across the 180th meridian, as a viewer who pans does. It stops at the map's top
  and bottom, and doesn't go over a pole.
- A margin never changes the order of the fit's own tiles. So a cover starts N columns further west,
  or as many as the fit left free if that's fewer. One that had every column starts where it did.
- Whether a shape count is refused goes by the fit's own columns, whatever the margin.
- A page of `/cover`, a count or its refusal comes within two seconds, for any region, zoom and
  margin.
- A tile, or the upstream's 404 or 204 for it, is kept for an hour, or until the copies outgrow a
  32nd of the memory limit. Failures aren't kept. Copies are only in memory, so they're fetched
  again after a restart.
- A tile has to come in a 200 or a 203. If the upstream doesn't say how long it is, it has to be a
  whole PNG. Any other 2xx but a 204 is a failure, and gives 503.
- Viewers who want the same new tile at once share one fetch, and its failure if it fails. If the
  first of them gives up or is refused before the call is sent, the next takes over, from the back
  of the line for the upstream.
- A call counts toward the upstream's limit until a period after its reply, since it may have
  arrived at any time until then. So a slow upstream gets fewer calls than it allows. One that
  we cut off before its reply, as by crashing, counts until a period after its 10 seconds are up.
  After a crash, those may be taken to have begun a tenth of a second late, or more on a slow disk.
- A call is saved before it's sent. If it can't be, it isn't sent, and the viewer gets 503.
- A call that has been sent goes on if its viewer hangs up or runs out of time, or if another tile
  fails its page. That viewer's answer waits for it, so it can take up to 40 seconds. If every tile
  has come by then, it's a 200.
- For the first 8 seconds or so of a stop, calls are still sent for the viewers who are in line.
- After a start, the first call waits a second, or a whole period if that's shorter.
- Room comes back late by up to a 32nd of a period, and never early.
- After a restart with another limit or period, the saved calls count until the new period after
  their ends. If it's shorter, their room can be late by a 32nd of the old one. If it's longer, the
  last calls count again even if their old period was over.
- Each data folder has its own count of calls, so give two services half of the limit each.
- A Retry-After on a 429 or a 503 pauses all calls until that time, however far off it is. A 429
  without one pauses them for a second.
- A pause can't be read if the reply's headers are malformed or its gzip is damaged. Such a 429
  pauses calls for a second, and such a 503 doesn't. A pause that comes while the disk is failing is
  obeyed, and saved when it can be, but it's lost if the service ends before that.
- The upstream has 10 seconds from when a call is sent, and after that counts as down.
- If a tile can't be fetched, its whole page fails: with 503 if the upstream is down or busy, 504
  after 30 seconds, or 500 if it refuses the call or the tile is over 1 MiB. It's also 503 as soon
  as it's clear that the limit or a pause leaves no room in those 30 seconds.
- While the limit is used up or calls are paused, a 503 for tiles has a Retry-After, which is the
  seconds until a call can be made, rounded up. Calls that are still open are taken to end now.
- While the limit has room, the gap between calls is the period divided by the limit, but a tenth of
  a second at most. It's kept a fiftieth longer, so that the upstream doesn't see it shorter.
- A name has 1 to 200 characters, a request's body is at most 1 MiB, and one address may make 600
  changes a minute.
