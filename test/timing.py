# Times a rider's leans before thousands of players, since work takes no time in a scene.
import contextlib
import itertools
import os
import pathlib
import resource
import subprocess
import sys
import time
from concurrent.futures import ThreadPoolExecutor

from harness import LONG_CALL, Player, Reading, gather, serving, wait_until


# Skips the script if this many players need more open files than it may have.
def make_room_for(players):
    files = players * 7 // 5
    _, most_files = resource.getrlimit(resource.RLIMIT_NOFILE)
    if 0 <= most_files < files:
        pathlib.Path(os.environ["SKIP_FILE"]).write_text(f"it needs {files} open files")
        sys.exit()
    resource.setrlimit(resource.RLIMIT_NOFILE, (files, most_files))


def real_time(_server):
    return time.monotonic()


# The seconds that the server has worked, which the scripts that run beside this one don't add to.
def working_time(server):
    return int(pathlib.Path(f"/proc/{server.pid}/schedstat").read_text().split()[0]) / 1e9


# Has ann lean l, r, f over and over, each 0.3 seconds after the last was answered. Returns her
# longest wait. She types the lines in `first` just before each.
def time_leans(server, riding, count, clock, first=()):
    waits = []
    for lean in itertools.islice(itertools.cycle("lrf"), count):
        began = clock(server)
        riding.send("\n".join([*first, lean]))
        wait_until(lambda: riding.heard["ann"].count(b"ann leans ") > len(waits), "ann is waiting")
        waits.append(clock(server) - began)
        time.sleep(0.3)
    return max(waits)


# Has ann mount Clover on a new paddock, and a crowd gather. All of them read all the time.
@contextlib.contextmanager
def ride_before(crowd_size, places):
    with serving(f"data{time.monotonic_ns()}") as server:
        ann = Player("ann")
        ann.ask("ride clover")
        with Reading([ann]) as riding, Reading(gather(crowd_size, places)) as reading:
            yield server, riding, reading

    for player in riding.players + reading.players:
        player.close()


# The whole crowd sends these lines at once. Each of ann's next three leans has to be answered
# within the limit, in seconds.
def lean_before(crowd_size, places, lines, limit, clock):
    with ride_before(crowd_size, places) as (server, riding, reading):
        reading.send("\n".join(lines))
        waited = time_leans(server, riding, 3, clock)
        assert waited < limit, f"a lean waited {waited:.1f} s behind {lines[0][:20]!r}"
        reading.catch_up()


# Runs programs that each keep a core busy. They stop by themselves after two minutes.
@contextlib.contextmanager
def spinning(count):
    spin = "import time\nend = time.monotonic() + 120\nwhile time.monotonic() < end: pass"
    rivals = [subprocess.Popen([sys.executable, "-c", spin]) for _ in range(count)]
    try:
        yield rivals
    finally:
        for rival in rivals:
            rival.kill()
            rival.wait()


# Each of the crowd makes ten long calls at once, and then one a second for nine seconds more. ann
# leans throughout, and this returns her longest wait.
def lean_through_calls(server, riding, reading, clock, first=()):
    def keep_calling():
        began = time.monotonic()
        for second, calls in enumerate([10] + [1] * 9):
            time.sleep(max(began + second - time.monotonic(), 0))
            reading.send("\n".join([LONG_CALL] * calls))

    with ThreadPoolExecutor(1) as pool:
        calling = pool.submit(keep_calling)
        waited = time_leans(server, riding, 30, clock, first)
        calling.result()
    reading.catch_up()
    return waited
