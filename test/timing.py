# Times a rider's leans before thousands of players, since work takes no time in a scene.
import itertools
import os
import pathlib
import resource
import sys
import time

from harness import BROOMS, Player, Reading, gather, serving, wait_until

SHORT_CALL = "call " + "x" * 30
LONG_CALL = "call " + "x" * 990
EVERYWHERE = [f"watch {broom}" for broom in BROOMS] + ["unwatch"]


# Skips the script if this many players need more open files than it may have.
def make_room_for(players):
    files = players * 7 // 5
    _, most_files = resource.getrlimit(resource.RLIMIT_NOFILE)
    if 0 <= most_files < files:
        pathlib.Path(os.environ["SKIP_FILE"]).write_text(f"it needs {files} open files")
        sys.exit()
    resource.setrlimit(resource.RLIMIT_NOFILE, (files, most_files))


def real_time(_server):
    return time.monotonic()


# The seconds that the server has worked, which the scripts that run beside this one don't add to.
def working_time(server):
    return int(pathlib.Path(f"/proc/{server.pid}/schedstat").read_text().split()[0]) / 1e9


# Has ann lean l, r, f over and over, each 0.3 seconds after the last was answered. Returns her
# longest wait.
def time_leans(server, riding, count, clock):
    waits = []
    for lean in itertools.islice(itertools.cycle("lrf"), count):
        began = clock(server)
        riding.send(lean)
        wait_until(lambda: riding.heard["ann"].count(b"ann leans ") > len(waits), "ann is waiting")
        waits.append(clock(server) - began)
        time.sleep(0.3)
    return max(waits)


# ann is on Clover as the whole crowd sends these lines at once. Each of her next three leans has to
# be answered within the limit, in seconds.
def lean_before(crowd_size, places, lines, limit, clock):
    with serving(f"data{time.monotonic_ns()}") as server:
        ann = Player("ann")
        ann.ask("ride clover")
        with Reading([ann]) as riding, Reading(gather(crowd_size, places)) as reading:
            reading.send("\n".join(lines))
            waited = time_leans(server, riding, 3, clock)
            assert waited < limit, f"a lean waited {waited:.1f} s behind {lines[0][:20]!r}"
            reading.catch_up()
