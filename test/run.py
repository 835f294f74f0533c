#!/usr/bin/env python3
# Plays the game on the built server, over real sockets and through real kills and restarts.
import contextlib
import hashlib
import random
import re
import time
from concurrent.futures import ThreadPoolExecutor

from harness import BROOMS, FULL, Player, connect, gather, heckle, serving, visit, wait_until

RIDES_PER_BROOM = 30
SPECTATORS = 120
TRIAL_RIDERS = 100
SIGN_HOLDERS = 500  # Few enough for a limit of 1,024 open files.

salts = []  # From every buck that has been opened.


# Rides to the end, checks each buck against the seal that came before it, and returns the leans.
# They favor the left, so that a broom's totals never tie and it always has a first buck.
def ride(broom, dice):
    rider = Player(f"on{broom}")
    told = rider.ask(f"ride {broom}")
    leans, seals, catches = [], [], []
    while sealed := re.search(r"buck sealed (\w+)", told):
        seals.append(sealed[1])
        leans.append(dice.choice(["left", "left", "right", "forward"]))
        told = rider.ask(leans[-1])
        catches.append("CAUGHT!" in told)

    assert f"What gave on{broom} away" in told or "rode all 40 ticks" in told, told
    openings = re.findall(r'"(.*)"', rider.ask("seals"))
    assert [hashlib.sha256(text.encode()).hexdigest()[:32] for text in openings] == seals
    assert [text.split()[0] == lean for text, lean in zip(openings, leans)] == catches
    salts.extend(text.split()[1] for text in openings)
    rider.quit()
    return leans


def ride_often(broom):
    dice = random.Random(broom)
    return [lean for _ in range(RIDES_PER_BROOM) for lean in ride(broom, dice)]


# Returns whether the name was accepted.
def arrive_from_school(number):
    told = visit(f"pupil{number}", address="127.0.0.2")
    refusal = "apprentice?\nToo many arrivals from your address. Try again in a minute.\n"
    assert ("Welcome" in told) != told.endswith(refusal), told
    return "Welcome" in told


# Returns all the leans that were played on each broom.
def ride_every_broom_before_a_crowd():
    crowd = gather(SPECTATORS, BROOMS)
    with ThreadPoolExecutor(len(BROOMS)) as pool:
        leans = dict(zip(BROOMS, pool.map(ride_often, BROOMS)))
    assert crowd[0].ask("ranks").count("onclover leans") == len(leans["clover"])
    assert len(set(salts)) == sum(map(len, leans.values())), "a salt was used twice"
    for fan in crowd:
        fan.quit()
    return leans


# More calls than a socket can hold don't keep the rider's leans from being played.
def heckle_a_rider_who_isnt_reading():
    rider, judge = Player("heckled"), Player("judge")
    rider.ask("ride nettle")
    heckle("nettle", visits=1000)
    rider.socket.sendall(b"l\nr\noff\n")
    wait_until(lambda: "   2  right" in judge.ask("replay heckled"), "the leans weren't played", 20)


# One address gets 60 arrivals, however many connections it tries at once.
def have_a_school_arrive():
    began = time.monotonic()
    with ThreadPoolExecutor(8) as pool:
        welcomed = sum(pool.map(arrive_from_school, range(500)))
    assert 60 <= welcomed <= 60 + (time.monotonic() - began) // 30, welcomed
    Player("pupil499").quit()


# A web page that posts to this port doesn't get to play.
def post_from_a_web_page():
    with connect() as page:
        page.sendall(b"POST / HTTP/1.1\r\nHost: a\r\n\r\nmallory\nride clover\nl\n")
        with contextlib.suppress(ConnectionResetError):
            assert b"Welcome" not in page.makefile("rb").read()


# Clover's first buck shows its totals, which have to be every lean that was played on it.
def check_clovers_totals(leans):
    rider = Player("onclover")
    rider.ask("ride clover\nl\noff")
    rows = rider.ask("replay").splitlines()[2:]
    total, *tricks = [[int(n) for n in re.findall(r"\d+", row[20:])] for row in rows]
    felt = [total[i] - sum(trick[i] for trick in tricks) for i in range(3)]
    assert felt == [leans.count(lean) for lean in ["left", "right", "forward"]], rows


# A shutdown keeps the rides that it cuts short. Nobody can fall in two ticks.
def shut_down_during_rides(folder):
    with serving(folder, shut_down=True):
        riders = {f"late{broom}": Player(f"late{broom}") for broom in BROOMS}
        seals = {}
        for broom, (name, rider) in zip(BROOMS, riders.items()):
            seals[name] = re.findall(r"buck sealed (\w+)", rider.ask(f"ride {broom}\nl\nr"))[:2]

    with serving(folder, shut_down=True):
        visitor = Player("visitor")
        for name in riders:
            assert "   2  right" in visitor.ask(f"replay {name}"), name
            assert re.findall(r'(\w+)  "', visitor.ask(f"seals {name}")) == seals[name]


# A small server counts one address for each KB, and then is full to new ones. Rides go on.
def fill_the_counts_during_a_ride(folder):
    with serving(folder, shut_down=True, STET_MEMORY="16M"):
        rider = Player("steady")
        rider.ask("ride sorrel")
        for number in range(100_000):
            if "Welcome" not in (told := visit(f"passer{number}")):
                break
        assert told.endswith(f"apprentice?\n{FULL}"), told
        assert number >= (16 << 10) - 1, number
        assert "Tick 2" in rider.ask("l")


# Clover never catches a rider who keeps its totals level. The last trial is cut short by a kill.
def crowd_the_boards(folder):
    scores = [3 * (1 + number % 12) for number in range(TRIAL_RIDERS)]
    with serving(folder):
        for number, score in enumerate(scores):
            rider = Player(f"t{number}")
            rider.ask("ride clover" + "\nl\nr\nf" * 10 + "\noff")
            rider.ask("trial clover" + "\nl\nr\nf" * (score // 3))
            if number < TRIAL_RIDERS - 1:
                assert f"t{number} scores {score} in a trial on Clover." in rider.ask("off")
                rider.quit()
        assert Player("friend").ask("study clover") == "Clover is on trial. Study it afterward.\n"

    order = sorted(range(TRIAL_RIDERS), key=lambda number: -scores[number])
    rows = [[str(at + 1), f"t{number}", str(scores[number])] for at, number in enumerate(order)]
    with serving(folder, shut_down=True):
        rider = Player(f"t{TRIAL_RIDERS - 1}")
        for board in ["trials clover", "trials"]:
            shown = [line.split()[:3] for line in rider.ask(board).splitlines()[1:]]
            assert shown == rows[:10] + [rows[order.index(TRIAL_RIDERS - 1)]], shown


# A crowd with the longest names holds up the longest signs, and the last by name rides.
def hold_up_the_longest_signs(folder):
    signs = {f"signholder{number:06}": chr(0x20000 + number) * 60 for number in range(SIGN_HOLDERS)}
    with serving(folder, shut_down=True):
        holders = {name: Player(name) for name in reversed(signs)}
        for name, holder in holders.items():
            assert holder.ask(f"sign {signs[name]}") == "Your sign is up.\n"
        *others, last = signs
        holders[last].ask("ride hemlock")
        assert holders[last].ask("who").splitlines()[1:] == [
            f"{last}  riding Hemlock  {signs[last]}",
            *(f"{name}  at the fence    {signs[name]}" for name in others[:29]),
            f"And {SIGN_HOLDERS - 30} more.",
        ]


with serving("data"):
    played = ride_every_broom_before_a_crowd()
    heckle_a_rider_who_isnt_reading()
    have_a_school_arrive()
    post_from_a_web_page()

# That server was killed, and has to have lost nothing.
with serving("data", shut_down=True):
    check_clovers_totals(played["clover"])

shut_down_during_rides("data")
fill_the_counts_during_a_ride("data")
crowd_the_boards("trials")
hold_up_the_longest_signs("signs")
