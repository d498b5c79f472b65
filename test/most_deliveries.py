#!/usr/bin/env python3
"""A server takes deliveries until its memory is short, and works after a restart.

The counts are for an optimized build, which `stet test --thorough --scripts` makes. Fewer fit in a
development build.
"""
import math
import os
import sys

sys.path.insert(0, os.path.join(os.path.dirname(__file__), "support"))
from crowded import Crowded

# `tried` deliveries are sent, unless one is refused first. At least `needed` have to be accepted.
for memory, tracks, takes, tried, needed in [
    ("1G", 16, 130, 580, 580),
    ("1G", 16, 130, 750, 700),  # README.md says that about this many fit.
    ("256M", 1, 66, math.inf, 1),
    ("256M", 1, 520, math.inf, 1),
    ("256M", 1, 5_000, math.inf, 1),
]:
    with Crowded(memory, tracks, takes) as studio:
        studio.deliver_up_to(tried)
        print(f"{len(studio.deliveries)} deliveries of {tracks * takes} takes fitted in {memory}")
        assert len(studio.deliveries) >= needed
        studio.check_after(studio.stop_and_restart)
        studio.record(studio.backing, 0, b"aabb")
