#!/usr/bin/env python3
"""The most takes that the limits allow, all on one track, and placed to make the most segments."""
import os
import struct
import sys
import time

sys.path.insert(0, os.path.join(os.path.dirname(__file__), "support"))
from studio import Studio

LIMIT = 5_000
LENGTH = 4 * LIMIT

with Studio() as studio:
    backing, song = studio.new_song(sample_rate=48_000, encoding="s16le")
    recording = studio.record(backing, 0, struct.pack(f"<{LENGTH}H", *range(LENGTH)))

    # Each take is one odd-numbered sample, so there's a gap before each.
    for layer, first in [(backing, 1), (song, 3)]:
        for at in range(first, LENGTH, 4):
            take = studio.choose(layer, "bass", recording, **{"from": at, "to": at + 1})
        more = {"recording": recording, "from": at, "to": at + 1}
        for path, body in [(f"{layer}/takes", more | {"track": "vocal"}), (f"/takes/{take}/punch-ins", more)]:
            assert studio.call("POST", path, body, status=409)["error"] == "too_many"

    began = time.monotonic()
    assert len(studio.call("GET", f"{song}/tracks/bass/sources")["segments"]) == LENGTH
    listed = time.monotonic()
    expected = struct.pack(f"<{LENGTH}H", *(at if at % 2 else 0 for at in range(LENGTH)))
    assert studio.call("GET", f"{song}/tracks/bass/audio") == expected
    print(f"sources took {listed - began:.2f} s, and audio {time.monotonic() - listed:.2f} s")

    began = time.monotonic()
    delivery = studio.deliver(song)
    print(f"delivering took {time.monotonic() - began:.2f} s")
    studio.crash_and_restart()
    files = studio.unpack(delivery)
    assert files["bass.wav"][44:] == studio.call("GET", f"{delivery}/tracks/bass/audio") == expected
    for path in [song, delivery]:
        assert studio.open("GET", f"{path}/tracks/bass/sources").read() == files["bass.sources.json"]

    began = time.monotonic()
    assert studio.call("POST", f"{song}/clear-out")["takes"] == []
    print(f"clearing out took {time.monotonic() - began:.2f} s")

    studio.call("DELETE", delivery)
    studio.call("DELETE", song)
    assert studio.call("GET", f"{backing}/tracks")["samples"] == LENGTH - 2
