#!/usr/bin/env python3
# Times a rider's leans while a crowd makes news.
import os

from harness import BROOMS, EVERYWHERE, LONG_CALL, SHORT_CALL
from timing import lean_before, make_room_for, real_time, working_time

CROWD = int(os.environ.get("CROWD", 2000))  # slow/crowds.sh asks for more.

make_room_for(max(CROWD, 4000))
for size in [2000, 4000]:
    lean_before(size, ["clover"], [SHORT_CALL], 1, real_time)

# Nor does anything else that a crowd can do to make news, wherever it stands.
for places, lines, limit in [
    (["fence"], [SHORT_CALL] * 10, 1),
    (["clover"], [LONG_CALL] * 10, 1),
    (EVERYWHERE, [LONG_CALL] * 10, 1),
    (EVERYWHERE, ["watch nettle", SHORT_CALL, "watch sorrel", SHORT_CALL, "unwatch"] * 5, 1),
    (["fence"], ["swap nettle hemlock"], 3),
    (EVERYWHERE, [f"ride {broom}\noff" for broom in BROOMS] + ["unwatch"], 3),
]:
    # No time is promised beyond 4,000 players, but it should grow no faster than the crowd.
    lean_before(CROWD, places, lines, limit * max(CROWD / 4000, 1), working_time)
