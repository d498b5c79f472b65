#!/usr/bin/env python3
"""A clear-out that has the most separate places to check, on a track with the most takes."""
import os
import sys
import time

sys.path.insert(0, os.path.join(os.path.dirname(__file__), "support"))
from studio import Studio

LIMIT = 5_000

with Studio() as studio:
    backing, song = studio.new_song(sample_rate=48_000, encoding="s16le")
    lower, top = [studio.record(backing, 0, samples * 2 * LIMIT) for samples in [b"aa", b"bb"]]

    def scatter(layer, starts):
        return [studio.choose(layer, "bass", lower, **{"from": at, "to": at + 1}) for at in starts]

    scatter(backing, range(1, 2 * LIMIT, 2))
    buried = scatter(song, range(2, 2 * LIMIT, 2))
    studio.choose(song, "bass", top)

    began = time.monotonic()
    assert studio.call("POST", f"{song}/clear-out", status=200)["takes"] == buried
    print(f"clearing out took {time.monotonic() - began:.2f} s")
