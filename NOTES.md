# Notes

## Open questions
- **Which side of a ring is the region?** SPEC.md doesn't say. It's the side that holds no pole,
  whichever way the ring runs. If each side holds one, it's the smaller side, or the northern one
  if they're equal. So a region can't have both poles inside it.
- **Where is a piece cut if it's still over 180 degrees wide?** Cutting at the 180th meridian isn't
  always enough, so a polygon that wide is cut at the prime meridian too.
- **What is stored?** The regions. Copies of tiles are only kept in memory, and are fetched again
  after a restart.
- **Who may call?** SPEC.md has no accounts, so anyone who can reach the service can read, add and
  delete any region.
- **Can a polygon have holes?** Not here. A region is one ring.

## Rules that must always hold
1. No piece of my polygon spans more than 180 degrees of longitude, or crosses the 180th meridian.
2. The pieces together are my polygon, with nothing lost and nothing added.
3. A piece's box contains every point of the piece, even where an edge bulges toward a pole.
4. The columns for a span are all on the map, and none comes twice. There are as many as the span
   has, or 2^z if it's wider than the world. Across the seam they're at both ends, with none between.
5. Every point of my region is on one of the tiles that I'm given, and I'm given no tile twice.
6. The upstream is never called more often than it allows, nor for a tile that we have a copy of.
7. A region that I was told is saved is still there after a crash.
