#!/usr/bin/env python3
"""A delivery that an earlier version saved has the same bundle, byte for byte.

support/old_delivery.tar.gz is a DATA folder from commit d25cefe, with a delivery of the song in
README.md's example. BUNDLE is the sha256 of the bundle that that program sent.
"""
import hashlib
import os
import shutil
import sys

SUPPORT = os.path.join(os.path.dirname(__file__), "support")
sys.path.insert(0, SUPPORT)
from studio import Studio

DELIVERY = "/deliveries/06647799c3f0e8235e046fb99e6db428"
BUNDLE = "c587cc1703b40998deba85da4df3418a95f404b58517566b29bbd552f01ffcf3"

shutil.unpack_archive(os.path.join(SUPPORT, "old_delivery.tar.gz"))

with Studio() as studio:
    for _ in range(2):
        assert hashlib.sha256(studio.call("GET", f"{DELIVERY}/bundle")).hexdigest() == BUNDLE
        studio.stop_and_restart()
