#!/usr/bin/env python3
"""A server that has run out of memory for deliveries refuses them, and works after a restart."""
import math
import os
import sys

sys.path.insert(0, os.path.join(os.path.dirname(__file__), "support"))
from crowded import Crowded

for takes in [66, 520, 5_000]:
    with Crowded("256M", tracks=1, takes=takes) as studio:
        studio.deliver_up_to(math.inf)
        print(f"{len(studio.deliveries)} deliveries of {takes} takes fitted")
        studio.check_after(studio.stop_and_restart)
