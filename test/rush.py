#!/usr/bin/env python3
# Has thousands of addresses come and go on the built server, since a scene has no memory limit.
import time

from harness import fill_store, serving, visit

FULL = "The paddock is full. Try again soon.\n"


# Returns how many were welcomed. The others have to be told that the paddock is full.
def rush(addresses):
    welcomed = 0
    for number in range(addresses):
        told = visit(f"passer{number}")
        assert ("Welcome" in told) != told.endswith(FULL), told
        welcomed += "Welcome" in told
    return welcomed


fill_store("data")
with serving("data", STET_MEMORY="16M"):
    rush(16_000)
    time.sleep(45)
    assert "Welcome, bo." in visit("bo")
