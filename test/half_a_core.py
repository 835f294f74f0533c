#!/usr/bin/env python3
# Times a rider's leans while a crowd keeps calling, and the server shares its core with another
# program. slow/busy_machine.py keeps every core busy, which would slow the scripts beside this one.
import os

from harness import EVERYWHERE
from timing import lean_through_calls, make_room_for, ride_before, spinning, working_time

make_room_for(2000)
with ride_before(2000, EVERYWHERE) as (server, riding, reading), spinning(1) as [rival]:
    for program in [server, rival]:
        os.sched_setaffinity(program.pid, [max(os.sched_getaffinity(0))])

    # A lean that comes behind other lines can't get through by luck, as one that wakes her
    # connection can. With half of a core, a second of work takes two.
    waited = lean_through_calls(server, riding, reading, working_time, first=["who", "oops", "who"])
    assert waited < 1, f"a lean waited for {waited:.1f} s of work"
