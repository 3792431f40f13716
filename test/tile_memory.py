#!/usr/bin/env python3
"""Copies of tiles stay within a 32nd of the memory limit, and the oldest make way.

The scenes can't show this, since they have no memory limit.
"""
from support.harness import call, picture, service

SHARE = (256 << 20) // 32
TILE_SIZE = 128 << 10
TILES = 5 * SHARE // TILE_SIZE

is_upstream_up = True


def padded_picture(path):
    return picture(path).ljust(TILE_SIZE, b".")


def tile_at(path):
    return padded_picture(path) if is_upstream_up else None


# The share is for the whole process, and not for each core.
with service(tile_at, UPSTREAM_LIMIT="10000", STET_MEMORY="256M", STET_CORES="4"):
    for x in range(TILES):
        assert call(f"/tiles/10/{x}/0") == (200, padded_picture(f"/10/{x}/0.png"))

    # From here on, a tile can only come from a copy.
    is_upstream_up = False
    kept = []
    for x in range(TILES):
        status, tile = call(f"/tiles/10/{x}/0")
        assert status == 503 or tile == padded_picture(f"/10/{x}/0.png"), (x, status)
        if status == 200:
            kept.append(x)

assert SHARE // 2 <= len(kept) * TILE_SIZE <= SHARE, len(kept)
assert kept == list(range(TILES - len(kept), TILES)), kept
