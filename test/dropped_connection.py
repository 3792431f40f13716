#!/usr/bin/env python3
"""A call that's dropped on a reused connection is tried again, but only when its turn comes.

The scenes can't show this, since it needs an upstream that keeps its connections open.
"""
import time

from support.harness import call, picture, service

calls = []


def drop_the_second(path):
    calls.append(time.monotonic())
    return None if len(calls) == 2 else picture(path)


with service(drop_the_second, UPSTREAM_LIMIT="1", STET_CORES="1"):
    assert call("/tiles/1/0/0") == (200, picture("/1/0/0.png"))
    assert call("/tiles/1/1/0") == (200, picture("/1/1/0.png"))

assert len(calls) == 3, calls

# Half the spacing leaves room for a slow machine. A resend that skips its turn takes a millisecond.
assert calls[2] - calls[1] > 0.5, calls
