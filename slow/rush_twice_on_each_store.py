#!/usr/bin/env python3
# Sends two rushes of addresses during a ride, at stores from empty to nearly full. It takes about
# two minutes.
import multiprocessing
import shutil
import time

import harness
from harness import Player, ride_the_herd, rush, serving, visit

STORE_SIZES = [0, 1500, 2500, 2800, 3000, 3200, 3400]  # The names that have ridden.


# A rush that's over leaves the paddock as it found it, and one that's going on ends no ride.
def rush_twice(names):
    harness.PORT += STORE_SIZES.index(names)
    with serving(f"data{names}", STET_MEMORY="16M"):
        ann = Player("ann")
        assert "Tick 2" in ann.ask("ride clover\nl"), names
        welcomed = []
        for lean in "rf":
            welcomed.append(rush(16_000))
            assert "ann leans " in ann.ask(lean), names
            time.sleep(45)
            assert "Welcome, bo." in visit("bo"), names
        return welcomed


for first, end in zip([0] + STORE_SIZES, STORE_SIZES):
    with serving("data"):
        if end > first:
            ride_the_herd([f"old{number}" for number in range(first, end)])
    shutil.copytree("data", f"data{end}")

with multiprocessing.get_context("fork").Pool(len(STORE_SIZES)) as pool:
    outcomes = pool.map(rush_twice, STORE_SIZES, chunksize=1)
print(dict(zip(STORE_SIZES, outcomes)))
