#!/usr/bin/env python3
"""A clear-out of the most takes that the limits allow, each with its own recording."""
import os
import struct
import sys
import time

sys.path.insert(0, os.path.join(os.path.dirname(__file__), "support"))
from studio import Studio

LIMIT = 5_000

with Studio() as studio:
    backing, song = studio.new_song(sample_rate=48_000, encoding="s16le")
    bass = studio.record(backing, 0, b"b1b2b3b4b5b6")
    studio.choose(backing, "bass", bass)
    recordings = [studio.record(backing, 0, struct.pack("<H", 1 + n)) for n in range(LIMIT)]
    takes = [studio.choose(song, "vocal", recording) for recording in recordings]

    began = time.monotonic()
    cleared = studio.call("POST", f"{song}/clear-out", status=200)
    print(f"clearing out took {time.monotonic() - began:.2f} s")
    assert (cleared["takes"], cleared["recordings"]) == (takes[:-1], recordings[:-1])
    for folder in ["recordings", "checksums"]:
        assert sorted(os.listdir(f"data/{folder}")) == [bass, recordings[-1]]

    studio.crash_and_restart()
    assert studio.call("GET", f"{song}/tracks")["version"] == cleared["version"]
    assert studio.call("GET", f"{song}/tracks/vocal/audio") == struct.pack("<H", LIMIT) + bytes(10)
