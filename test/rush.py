#!/usr/bin/env python3
# Has thousands of addresses come and go on the built server, since a scene has no memory limit.
import time

from harness import fill_store, rush, serving, visit

fill_store("data")
with serving("data", STET_MEMORY="16M"):
    rush(16_000)
    time.sleep(31)  # Each has then earned its arrival back.
    assert "Welcome, bo." in visit("bo")
