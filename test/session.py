#!/usr/bin/env python3
"""A five-minute song through the built server, with real sockets and files."""
import http.client
import io
import os
import random
import sys
import time
import wave

sys.path.insert(0, os.path.join(os.path.dirname(__file__), "support"))
from studio import Studio

RATE, SAMPLE = 48_000, 6  # 24-bit stereo
SECOND = RATE * SAMPLE
noise = random.Random(1).randbytes


def wait_for_files(count):
    deadline = time.monotonic() + 30
    while len(os.listdir("data/recordings")) != count:
        assert time.monotonic() < deadline, f"there should be {count} files"
        time.sleep(0.05)


with Studio() as studio:
    backing, song = studio.new_song(sample_rate=RATE, encoding="s24le", channels=2)
    bass, vocal, retake = noise(300 * SECOND), noise(60 * SECOND), noise(4 * SECOND)
    studio.choose(backing, "bass", studio.record(backing, 0, bass))
    vocal_id = studio.record(backing, 200 * RATE, vocal)
    take = studio.choose(song, "vocal", vocal_id)
    punch_in = {"recording": studio.record(backing, 209 * RATE, retake), "from": 210 * RATE}
    studio.call("POST", f"/takes/{take}/punch-ins", punch_in)
    studio.crash_and_restart()

    # Python's own WAV reader finds the same length in each track, and the samples as they were sent.
    sung = vocal[: 10 * SECOND] + retake[SECOND:] + vocal[13 * SECOND :]
    expected = {"bass": bass, "vocal": bytes(200 * SECOND) + sung + bytes(40 * SECOND)}
    for track, samples in expected.items():
        file = wave.open(io.BytesIO(studio.call("GET", f"{song}/tracks/{track}/audio?container=wav")))
        assert file.getparams()[:4] == (2, 3, RATE, 300 * RATE)
        assert file.readframes(300 * RATE) == samples

    # A bundle has those same files.
    delivery = studio.deliver(song)
    assert list(studio.unpack(delivery).items()) == [
        (f"{track}.{ending}", studio.open("GET", f"{song}/tracks/{track}/{view}").read())
        for track in expected
        for ending, view in [("wav", "audio?container=wav"), ("sources.json", "sources")]
    ]
    studio.call("DELETE", delivery)

    # A download keeps to the takes that it began with. The server can't have got past the opening
    # silence, since nothing has been read yet.
    download = studio.open("GET", f"{song}/tracks/vocal/audio", connection=studio.connect())
    studio.call("DELETE", f"/takes/{take}")
    assert download.read() == expected["vocal"]

    # If a file is damaged on the disk, a download breaks off before the damage.
    take = studio.choose(song, "vocal", vocal_id)
    with open(f"data/recordings/{vocal_id}", "r+b") as file:
        file.seek(30 * SECOND)
        file.write(bytes(255 - byte for byte in vocal[30 * SECOND :][:2]))
    for path, silence in [(f"/recordings/{vocal_id}/raw", 0), (f"{song}/tracks/vocal/audio", 200)]:
        try:
            studio.open("GET", path, connection=studio.connect()).read()
            sys.exit("a damaged recording was sent")
        except http.client.IncompleteRead as cut:
            assert (bytes(silence * SECOND) + vocal[: 30 * SECOND]).startswith(cut.partial)

    delivery = studio.deliver(song)
    try:
        studio.open("GET", f"{delivery}/bundle", connection=studio.connect()).read()
        sys.exit("a damaged recording was sent in a bundle")
    except http.client.IncompleteRead:
        studio.call("DELETE", delivery)

    # If one of its recordings is deleted, it breaks off too, and isn't filled in with silence.
    download = studio.open("GET", f"{song}/tracks/vocal/audio", connection=studio.connect())
    studio.call("DELETE", f"/takes/{take}")
    studio.call("DELETE", f"/recordings/{vocal_id}")
    assert vocal_id not in os.listdir("data/recordings")
    try:
        download.read()
        sys.exit("the download went on without its recording")
    except http.client.IncompleteRead as cut:
        assert cut.partial == bytes(len(cut.partial)) and len(cut.partial) <= 200 * SECOND

    # An upload that breaks off leaves no file behind.
    kept = len(os.listdir("data/recordings"))
    upload = studio.connect()
    headers = {"authorization": f"Bearer {studio.token}", "content-length": str(2 * SECOND)}
    upload.request("POST", f"{backing}/recordings?name=cut&from=0", noise(SECOND), headers)
    wait_for_files(kept + 1)
    upload.close()
    wait_for_files(kept)
