#!/usr/bin/env python3
"""The calls of all cores are still counted after the process is killed."""
import concurrent.futures

from support.harness import call, recording_tiles, service

LIMIT = 10
calls = []


def status_of(x):
    return call(f"/tiles/5/{x}/0")[0]


served = []
for _ in range(3):
    settings = {"UPSTREAM_LIMIT": str(LIMIT), "UPSTREAM_PERIOD": "720h", "STET_CORES": "4"}
    with service(recording_tiles(calls), **settings) as program:
        with concurrent.futures.ThreadPoolExecutor(8) as viewers:
            statuses = list(viewers.map(status_of, range(8)))
        program.kill()

    assert set(statuses) <= {200, 503}, statuses
    served.append(statuses.count(200))

assert served == [8, 2, 0] and len(calls) == LIMIT, (served, calls)
