#!/usr/bin/env python3
"""Data that an earlier version of the server wrote still works.

support/old_uploads.tar.gz is a DATA folder from commit 27b629e. It has one 48 kHz mono s16le riddim, a
song whose vocal is v1v2v3v4, and that track's WAV download, saved as a recording. Its store was
copied halfway through an upload of l1l2l3l4, which then got 201.
"""
import os
import pathlib
import shutil
import sys

SUPPORT = os.path.join(os.path.dirname(__file__), "support")
sys.path.insert(0, SUPPORT)
from studio import Studio

shutil.unpack_archive(os.path.join(SUPPORT, "old_uploads.tar.gz"))

with Studio() as studio:
    [riddim] = studio.call("GET", "/riddims")["items"]
    backing = f"/riddims/{riddim['id']}"
    [song] = studio.call("GET", f"{backing}/songs")["items"]
    [_, saved_wav] = studio.call("GET", f"{backing}/recordings")["items"]

    # A WAV file that's already saved stays usable, though uploading it again is refused.
    wav = studio.call("GET", f"/songs/{song['id']}/tracks/vocal/audio?container=wav")
    assert len(wav) == 52 and studio.call("GET", f"/recordings/{saved_wav['id']}/raw") == wav
    take = studio.call("POST", f"{backing}/takes", {"track": "wav", "recording": saved_wav["id"]})
    assert (take["from"], take["to"]) == (0, 26)
    studio.call("POST", f"{backing}/recordings?name={saved_wav['name']}&from=0", wav, status=415)
    assert studio.call("GET", f"{backing}/tracks/wav/audio") == wav

# The old store doesn't say whether its loose file was acknowledged, so that's kept, and named.
[late] = [file for file in pathlib.Path("data/recordings").iterdir() if file.read_bytes() == b"l1l2l3l4"]
assert late.name in pathlib.Path("server.log").read_text()
