#!/usr/bin/env python3
# Times a rider's leans while 4,000 players ask who is here, and checks every list.
import os

from timing import make_room_for, ride_before, time_leans, working_time

TIMES = int(os.environ.get("TIMES", 2))  # slow/crowds.sh asks for more.

make_room_for(4000)
with ride_before(4000, ["fence"]) as (server, riding, reading):
    reading.send("\n".join(["who"] * TIMES))
    waited = time_leans(server, riding, 3, working_time)
    assert waited < 2, f"a lean waited for {waited:.1f} s of work"
    reading.catch_up(seconds=120)

rows = ["Apprentice  Where          Sign", "ann         riding Clover"]
rows += [f"{name:12}at the fence" for name in sorted(reading.heard)[:29]]
rows += ["And 3971 more."]
for name, heard in reading.heard.items():
    assert heard.decode().splitlines()[:-1] == rows * TIMES, name
