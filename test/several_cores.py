#!/usr/bin/env python3
"""The limits count the calls of all cores together, and the one on changes is for each address."""
import concurrent.futures
import http.client
import os
import time

from support.harness import call, picture, recording_tiles, service

VIEWERS = 21
calls = []


def fetch(x):
    return call(f"/tiles/5/{x}/0")


def delete_from(address):
    connection = http.client.HTTPConnection(
        "127.0.0.1", int(os.environ["PORT"]), timeout=60, source_address=(address, 0))
    connection.request("DELETE", "/regions/nobody")
    status = connection.getresponse().status
    connection.close()
    return status


with service(recording_tiles(calls), UPSTREAM_LIMIT="600", UPSTREAM_PERIOD="1m", STET_CORES="4"):
    with concurrent.futures.ThreadPoolExecutor(VIEWERS) as viewers:
        # Calls are a tenth of a second apart. A slow machine can only make that longer.
        began = time.monotonic()
        tiles = list(viewers.map(fetch, range(VIEWERS)))
        assert time.monotonic() - began >= (VIEWERS - 1) / 10
        assert tiles == [(200, picture(f"/5/{x}/0.png")) for x in range(VIEWERS)]

        # One core's copy serves the others.
        assert list(viewers.map(fetch, range(VIEWERS))) == tiles
        assert len(calls) == VIEWERS, calls

        statuses = list(viewers.map(delete_from, ["127.0.0.1"] * 650))
        assert (statuses.count(404), statuses.count(429)) == (600, 50), statuses
        assert delete_from("127.0.0.2") == 404

# The first calls are slow to arrive, so they land among those that any other core would send next.
LIMIT = 5
delays = [0.9, 0.7, 0.5, 0.3]
arrivals = []


def arrive_late(path):
    time.sleep(delays.pop(0) if delays else 0)
    arrivals.append(time.monotonic())
    return picture(path)


with service(arrive_late, UPSTREAM_LIMIT=str(LIMIT), STET_CORES="4"):
    with concurrent.futures.ThreadPoolExecutor(VIEWERS) as viewers:
        assert [status for status, _ in viewers.map(fetch, range(12))] == [200] * 12

arrivals.sort()
assert all(later - first >= 1 for first, later in zip(arrivals, arrivals[LIMIT:])), arrivals
