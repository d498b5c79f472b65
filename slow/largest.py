#!/usr/bin/env python3
"""The largest recording, at the far end of the longest track. It needs 8 GiB of disk.

Run it in an empty folder, with the built server in PROGRAM and a free port in PORT.
"""
import os
import random
import sys
import tarfile
import time

sys.path.insert(0, os.path.join(os.path.dirname(__file__), "..", "test", "support"))
from studio import Studio

MIB, RECORDING_MIBS, TIMELINE_END, SAMPLE = 1 << 20, 4096, 1 << 32, 8
SILENT_MIBS = TIMELINE_END * SAMPLE // MIB - RECORDING_MIBS
noise = random.Random(1).randbytes(MIB - 4)


def chunks():
    return (number.to_bytes(4, "little") + noise for number in range(RECORDING_MIBS))


def check_download(path, silent_mibs):
    began = time.monotonic()
    response, silence = studio.open("GET", path), bytes(MIB)
    assert all(response.read(MIB) == silence for _ in range(silent_mibs))
    assert all(response.read(MIB) == chunk for chunk in chunks())
    assert response.read() == b""
    print(f"{silent_mibs + RECORDING_MIBS} MiB came down in {time.monotonic() - began:.0f} s")


with Studio() as studio:
    backing, song = studio.new_song(sample_rate=192_000, encoding="f32le", channels=2)
    start = SILENT_MIBS * MIB // SAMPLE
    recording = studio.record(backing, start, chunks())
    assert studio.record(backing, start, chunks()) == recording  # A repeat has the first one checked.
    whole = studio.choose(song, "bass", recording)
    check_download(f"/recordings/{recording}/raw", 0)
    check_download(f"{song}/tracks/bass/audio", SILENT_MIBS)
    delivery = studio.deliver(song)
    check_download(f"{delivery}/tracks/bass/audio?from={start}", 0)
    assert studio.call("GET", f"{delivery}/bundle", status=400)["error"] == "too_long_for_wav"

    # A clear-out reads all of it, and just once, however many takes lie under it.
    on_top = studio.call("PUT", f"/takes/{whole}/rank", {"rank": 1_000})["rank"]
    buried = [studio.choose(song, "bass", recording, rank=rank) for rank in range(1, on_top)]
    began = time.monotonic()
    assert studio.call("POST", f"{song}/clear-out")["takes"] == buried
    print(f"clearing out took {time.monotonic() - began:.0f} s")

    # A clear-out frees the file, once its take is buried and no delivery draws on it.
    studio.call("DELETE", delivery)
    ending = {"from": TIMELINE_END - 1}
    lower = studio.choose(song, "bass", recording, **ending)
    studio.call("DELETE", f"/takes/{whole}")
    studio.choose(song, "bass", studio.record(backing, ending["from"], bytes(SAMPLE)))
    cleared = studio.call("POST", f"{song}/clear-out")
    assert (cleared["takes"], cleared["recordings"]) == ([lower], [recording])
    assert recording not in os.listdir("data/recordings")

    # A bundle of over 8 GiB, whose tracks are as long as WAV allows.
    backing, song = studio.new_song(sample_rate=48_000, encoding="s16le")
    ending = studio.record(backing, (1 << 31) - 20, b"zz")
    for track in ["bass", "drums", "vocal"]:
        studio.choose(song, track, ending)
    response = studio.open("GET", f"{studio.deliver(song)}/bundle")
    with tarfile.open(fileobj=response, mode="r|", bufsize=MIB) as archive:
        assert [file.size for file in archive if file.name.endswith(".wav")] == [(1 << 32) + 6] * 3
    with open(f"/proc/{studio.server.pid}/status") as status:
        print("peak memory:", next(line.split(":")[1].strip() for line in status if "VmHWM" in line))
