#!/usr/bin/env python3
"""A delivery of the most tracks that the limits allow, each with the longest name."""
import os
import sys
import time

sys.path.insert(0, os.path.join(os.path.dirname(__file__), "support"))
from studio import Studio

TRACKS = [f"{number:064}" for number in range(10_000)]

with Studio() as studio:
    backing, song = studio.new_song(sample_rate=48_000, encoding="s16le")
    recording = studio.record(backing, 1, b"aabb")

    # The first track is the longest, so the others have silence at both ends.
    for number, track in enumerate(TRACKS):
        studio.choose([backing, song][number % 2], track, recording, to=2 if number else 3)

    began = time.monotonic()
    delivery = studio.deliver(song)
    print(f"delivering took {time.monotonic() - began:.2f} s")
    studio.crash_and_restart()
    assert studio.call("GET", f"{delivery}/tracks")["tracks"] == TRACKS
    for owner in [song, f"/recordings/{recording}"]:
        assert studio.call("GET", f"{owner}/deliveries")["items"] == [studio.call("GET", delivery)]

    files = studio.unpack(delivery)
    assert list(files) == [f"{track}.{ending}" for track in TRACKS for ending in ["wav", "sources.json"]]
    assert all(files[f"{track}.wav"][44:] == b"\0\0aa\0\0" for track in TRACKS[1:])
    studio.call("DELETE", delivery)

    began = time.monotonic()
    assert studio.call("POST", f"{song}/clear-out")["takes"] == []
    print(f"clearing out took {time.monotonic() - began:.2f} s")
