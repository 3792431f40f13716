// The proofs that a page's `next` is never refused as a `from`. Nothing in this file runs.
part of cursors

pub proof fn a_cursor_reads_back(cover: Cover, tile: Tile) {
  require cover.includes(tile)
  claim tile_named(cursor_of(tile)) == tile

  // Finding a shape's rows isn't proved to return.
  claim if read_cursor(cover, cursor_of(tile)) returns found { found == tile }
}

pub proof fn a_box_cursor_reads_back(cover: Cover, tile: Tile) {
  require cover.is_box() and cover.includes(tile)
  claim reading_a_box_cursor_always_returns(cover, cursor_of(tile)) == tile
}

// This is a lemma too. It can't be a `proof fn`, since only ordinary code can have these two
// claims.
fn reading_a_box_cursor_always_returns(cover: Cover, cursor: Str) -> Tile? {
  proved require cover.is_box()
  claim never panics
  claim terminates

  read_cursor(cover, cursor)
}
