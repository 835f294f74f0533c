#!/usr/bin/env python3
# Times a rider's leans on a real clock while a crowd keeps calling, on a machine that's quiet and
# then busy. Run nothing else meanwhile. It takes about five minutes.
import os

from harness import EVERYWHERE
from timing import lean_through_calls, make_room_for, real_time, ride_before, spinning

RIVALS = len(os.sched_getaffinity(0)) * 3 // 2  # Six for four cores.

# The callers, the busy programs, the seconds that a lean may wait, and the runs.
CASES = [(4000, 0, 1, 1), (2000, RIVALS, 2, 10), (4000, RIVALS, 4, 10)]

make_room_for(4000)
for crowd, rivals, limit, runs in CASES:
    for _ in range(runs):
        with ride_before(crowd, EVERYWHERE) as (server, riding, reading), spinning(rivals):
            waited = lean_through_calls(server, riding, reading, real_time)
        print(f"{crowd} callers and {rivals} busy programs: {waited:.2f} s", flush=True)
        assert waited < limit
