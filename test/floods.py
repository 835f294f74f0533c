#!/usr/bin/env python3
# Times a rider's leans while a crowd sends far more lines than the server can answer meanwhile.
import random
from types import SimpleNamespace

from harness import BROOMS, EVERYWHERE, SHORT_CALL, Reading, connect, move_to
from timing import make_room_for, ride_before, time_leans, working_time

CROWD = 2000
COMMANDS = [
    *["brooms", "who", "ranks", "trials", "help", "replay ann", "seals ann", "study clover"],
    *["sign hello", "sign", "l", "off", SHORT_CALL, "swap nettle hemlock", *map(move_to, EVERYWHERE)],
    *(f"{mount} {broom}" for mount in ["ride", "trial"] for broom in BROOMS),
]

dice = random.Random(0)


# Each of the crowd sends about 4 KB of these lines, in an order of their own.
def flood(server, riding, crowd, lines):
    count = 4096 * len(lines) // sum(len(line) + 1 for line in lines)
    bursts = ["".join(f"{line}\n" for line in dice.choices(lines, k=count)) for _ in range(100)]
    for player in crowd:
        player.socket.sendall(dice.choice(bursts).encode())
    waited = time_leans(server, riding, 3, working_time, first=["who", "oops", "who"])
    assert waited < 1, f"a lean waited for {waited:.1f} s of work behind {lines[0]!r}"


make_room_for(CROWD)
for lines in [COMMANDS, ["", "x"]]:
    with ride_before(CROWD, EVERYWHERE) as (server, riding, reading):
        flood(server, riding, reading.players, lines)

# These never give a name that's accepted.
with ride_before(0, []) as (server, riding, _):
    strangers = [SimpleNamespace(name=number, socket=connect()) for number in range(CROWD)]
    with Reading(strangers):
        flood(server, riding, strangers, ["", "?", "ann"])
