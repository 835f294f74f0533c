#!/usr/bin/env python3
# Sends a new paddock more addresses than it can count, and checks that all of that room comes back.
import time

from harness import rush, serving

with serving("data", STET_MEMORY="16M"):
    began = time.monotonic()
    welcomed = rush(17_000)

    # On a machine that takes longer, the first counts make way for the last.
    assert welcomed < 17_000 or time.monotonic() - began > 30, "nobody was told that it's full"
    time.sleep(31)  # Each has then earned its arrival back.
    assert (welcomed := rush(300)) == 300, f"only {welcomed} newcomers were welcomed"
