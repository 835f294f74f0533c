#!/usr/bin/env python3
# Times a rider's leans before thousands of players, since work takes no time in a scene.
import os
import pathlib
import resource
import sys
import time

from harness import BROOMS, Player, Reading, gather, serving

CROWD = int(os.environ.get("CROWD", 2000))  # slow/crowds.sh asks for more.
FILES_NEEDED = max(CROWD, 4000) * 7 // 5
SHORT_CALL = "call " + "x" * 30


def real_time(_server):
    return time.monotonic()


# The seconds that the server has worked, which the scripts that run beside this one don't add to.
def working_time(server):
    return int(pathlib.Path(f"/proc/{server.pid}/schedstat").read_text().split()[0]) / 1e9


# ann is on Clover as the whole crowd sends these lines at once, and leans every fifth of a second.
def lean_before(crowd_size, places, lines, leans, clock):
    with serving(f"data{time.monotonic_ns()}") as server:
        ann = Player("ann")
        ann.ask("ride clover")
        with Reading(gather(crowd_size, places)) as reading:
            reading.send(lines)
            for lean in leans:
                time.sleep(0.2)
                began = clock(server)
                ann.socket.sendall(f"{lean}\n".encode())
                assert any(line.startswith("ann leans ") for line in ann.lines)
                waited = clock(server) - began
                assert waited < 1, f"a lean waited {waited:.1f} s behind {lines[:20]!r}"
            reading.catch_up()


_, most_files = resource.getrlimit(resource.RLIMIT_NOFILE)
if 0 <= most_files < FILES_NEEDED:
    pathlib.Path(os.environ["SKIP_FILE"]).write_text(f"it needs {FILES_NEEDED} open files")
    sys.exit()
resource.setrlimit(resource.RLIMIT_NOFILE, (FILES_NEEDED, most_files))

for size in [2000, 4000]:
    lean_before(size, ["watch clover"], SHORT_CALL, "l", real_time)

# Nor does anything else that a crowd can do to make news, wherever it stands.
everywhere = [f"watch {broom}" for broom in BROOMS] + ["unwatch"]
for places, lines in [
    (["unwatch"], [SHORT_CALL] * 10),
    (["watch clover"], ["call " + "x" * 990] * 10),
    (everywhere, ["call " + "x" * 990] * 10),
    (everywhere, ["watch nettle", SHORT_CALL, "watch sorrel", SHORT_CALL, "unwatch"] * 5),
    (["unwatch"], ["swap nettle hemlock"]),
    (everywhere, [f"ride {broom}\noff" for broom in BROOMS] + ["unwatch"]),
]:
    lean_before(CROWD, places, "\n".join(lines), "lrf", working_time)
