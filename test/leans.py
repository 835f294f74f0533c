#!/usr/bin/env python3
# Times a rider's leans while a crowd makes news.
import os

from harness import BROOMS
from timing import EVERYWHERE, LONG_CALL, SHORT_CALL
from timing import lean_before, make_room_for, real_time, working_time

CROWD = int(os.environ.get("CROWD", 2000))  # slow/crowds.sh asks for more.

make_room_for(max(CROWD, 4000))
for size in [2000, 4000]:
    lean_before(size, ["watch clover"], [SHORT_CALL], 1, real_time)

# Nor does anything else that a crowd can do to make news, wherever it stands.
for places, lines in [
    (["unwatch"], [SHORT_CALL] * 10),
    (["watch clover"], [LONG_CALL] * 10),
    (EVERYWHERE, [LONG_CALL] * 10),
    (EVERYWHERE, ["watch nettle", SHORT_CALL, "watch sorrel", SHORT_CALL, "unwatch"] * 5),
    (["unwatch"], ["swap nettle hemlock"]),
    (EVERYWHERE, [f"ride {broom}\noff" for broom in BROOMS] + ["unwatch"]),
]:
    lean_before(CROWD, places, lines, 1, working_time)
