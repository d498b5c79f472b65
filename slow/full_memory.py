#!/usr/bin/env python3
"""Whatever has filled its memory, the server said so with 507, and works after a restart.

Each round draws a song, delivers it until that's refused, and then adds takes and punch-ins until
those are. A list that has just passed a power of two has the most spare capacity, so it favors those.
"""
import math
import os
import random
import sys

sys.path.insert(0, os.path.join(os.path.dirname(__file__), "..", "test", "support"))
from crowded import Crowded


def add_takes_until_refused(studio, punch_ins):
    clip = {"recording": studio.recording}
    while song := studio.add(f"{studio.backing}/songs", {"name": "Dub"}):
        for track in range(5_000 // (1 + punch_ins)):
            take = studio.add(f"/songs/{song}/takes", clip | {"track": f"{track:064}"})
            if not take or not all(studio.add(f"/takes/{take}/punch-ins", clip) for _ in range(punch_ins)):
                return


draw = random.Random(1)
for round in range(4):
    sizes = [2 ** draw.randrange(4, 10) + 1, draw.randint(1, 3)]
    tracks, takes = sizes if round % 2 else reversed(sizes)
    with Crowded("48M", tracks, takes) as studio:
        studio.deliver_up_to(math.inf)
        fitted = len(studio.deliveries)
        add_takes_until_refused(studio, punch_ins=draw.choice([0, 33]))
        print(f"{fitted} deliveries of {tracks} tracks of {takes} takes fitted")
        for restart in [studio.stop_and_restart, studio.crash_and_restart]:
            studio.check_after(restart)

        # Deleting makes room again, with no restart.
        while len(studio.deliveries) > 1:
            studio.call("DELETE", studio.deliveries.pop(0), status=204)
        assert studio.deliver_up_to(2)
        studio.record(studio.backing, 0, b"aabb")
