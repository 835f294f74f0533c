#!/usr/bin/env python3
# Sends rushes of addresses at stores from empty to full. It takes about three minutes:
#
#     stet build && PROGRAM=$PWD/tmp/main PORT=7000 slow/rushes.py
import multiprocessing
import os
import shutil
import sys
import tempfile
import time

sys.path.append(os.path.join(os.path.dirname(os.path.abspath(__file__)), "../test"))
import harness
from harness import Player, ride_the_herd, rush, serving, visit

STORE_SIZES = [0, 1500, 2500, 3000, 3300, 3600, 3900, 4200]  # The names that have ridden.


# A rush that's over leaves the paddock as it found it, and one that's going on ends no ride.
def rush_twice(names):
    harness.PORT += STORE_SIZES.index(names)
    with serving(f"data{names}", STET_MEMORY="16M"):
        if not rush(1):
            assert rush(100) == 0
            return "full"

        ann = Player("ann")
        can_save = "Tick 2" in ann.ask("ride clover\nl")
        welcomed = []
        for lean in "rf":
            welcomed.append(rush(16_000))
            assert not can_save or "ann leans " in ann.ask(lean), names
            time.sleep(45)
            assert "Welcome, bo." in visit("bo"), names
        return welcomed


with tempfile.TemporaryDirectory() as folder:
    os.chdir(folder)
    for first, end in zip([0] + STORE_SIZES, STORE_SIZES):
        with serving("data"):
            if end > first:
                ride_the_herd([f"old{number}" for number in range(first, end)])
        shutil.copytree("data", f"data{end}")

    with multiprocessing.get_context("fork").Pool(len(STORE_SIZES)) as pool:
        outcomes = pool.map(rush_twice, STORE_SIZES, chunksize=1)
    print(dict(zip(STORE_SIZES, outcomes)))
    assert outcomes[-1] == "full" and "full" not in outcomes[:4]
