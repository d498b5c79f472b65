#!/usr/bin/env python3
"""Hundreds of large deliveries fit in 1G, and still do after a restart."""
import os
import sys

sys.path.insert(0, os.path.join(os.path.dirname(__file__), "support"))
from crowded import Crowded

for most in [580, 750]:
    with Crowded("1G", tracks=16, takes=130) as studio:
        studio.deliver_up_to(most)
        assert len(studio.deliveries) >= min(most, 700)  # README.md says that about this many fit.
        studio.check_after(studio.stop_and_restart)
        studio.record(studio.backing, 0, b"aabb")
