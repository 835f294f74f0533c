#!/usr/bin/env python3
# Sends a rush of addresses at a server whose store takes most of its memory limit, which a scene
# doesn't have. A newcomer has to get in afterward.
import time

from harness import fill_store, rush, serving, visit

fill_store("data")
with serving("data", STET_MEMORY="16M"):
    rush(16_000)
    time.sleep(31)  # Each has then earned its arrival back.
    assert "Welcome, bo." in visit("bo")
