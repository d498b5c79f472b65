#!/usr/bin/env python3
"""A song that was saved before there were deliveries can be delivered.

support/old_song.tar.gz is a DATA folder from commit a9fb923, with the song in README.md's
example. VERSION is the version that that program gave it.
"""
import os
import pathlib
import shutil
import sys

SUPPORT = os.path.join(os.path.dirname(__file__), "support")
sys.path.insert(0, SUPPORT)
from studio import Studio

SONG, VERSION = "/songs/0664688d57b2180bccaa9e6b95d3902c", "5709fe3ababaf0bc38ac6c832a623ce4"

shutil.unpack_archive(os.path.join(SUPPORT, "old_song.tar.gz"))

with Studio() as studio:
    delivery = studio.deliver(SONG)
    assert studio.call("GET", delivery)["version"] == VERSION
    assert studio.unpack(delivery)["vocal.wav"][44:] == b"\0\0v1XXv3v4\0\0"

    vocal = studio.call("GET", f"{delivery}/tracks/vocal/sources")["segments"][1]["source"]["recording"]
    pathlib.Path("data/recordings", vocal).write_bytes(b"v1v2v3v5")
    assert studio.call("GET", f"{delivery}/bundle", status=500)["error"] == "damaged"
    assert studio.call("GET", f"{delivery}/tracks/bass/audio") == b"b1b2b3b4b5b6"
