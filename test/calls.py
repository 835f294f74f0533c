#!/usr/bin/env python3
# Has crowds call on the built server, since a scene has no memory limit.
import random
import re

from harness import BROOMS, EVERYWHERE, FULL, LONG_CALL, SHORT_CALL, Player, Reading
from harness import fill_store, gather, heckle, ride_the_herd, serving, visit

TOO_NOISY = b"It's too noisy here for your call to be heard. Try again in a moment.\n"
MISSED_NEWS = b"(You fell behind, and missed some news.)\n"


def answers_to_calls(heard):
    return len(re.findall(rb"^Heard by \d+\.$", heard, re.MULTILINE)) + heard.count(TOO_NOISY)


def start_ride():
    ann = Player("ann")
    assert "Tick 3" in ann.ask("ride clover\nl\nr")
    return ann


def finish_ride(ann):
    assert "ann leans forward." in ann.ask("f")
    assert "ann slides off Clover after 3 ticks." in ann.ask("off")
    assert "   3  forward" in ann.ask("replay ann")


def heckle_a_crowd_that_has_stopped_reading():
    with serving("stopped", STET_MEMORY="64M"):
        ann = start_ride()
        crowd = gather(240, ["clover"], receive_buffer=1024)
        with Reading([ann]):
            heckle("clover", visits=50)
        finish_ride(ann)
        with Reading(crowd) as reading:
            reading.catch_up()


def have_a_crowd_make_long_calls_at_once():
    with serving("at_once", STET_MEMORY="64M"):
        ann = start_ride()
        with Reading(gather(240, ["clover"])) as reading:
            reading.send(LONG_CALL)
            reading.catch_up()
            finish_ride(ann)
        assert all(answers_to_calls(heard) == 1 for heard in reading.heard.values())


def have_a_class_call():
    with serving("class"):
        ann = start_ride()
        with Reading([ann]) as riding, Reading(gather(60, ["clover"])) as reading:
            reading.send("\n".join([SHORT_CALL] * 10))
            for group in [reading, reading, riding]:
                group.catch_up()

        for name, heard in (reading.heard | riding.heard).items():
            callers = re.findall(r"^(\w+) calls: x{30}$", heard.decode(), re.MULTILINE)
            assert sorted(callers) == sorted([it for it in reading.heard if it != name] * 10), name


# Every broom has a rider, and every other connection that the server admits is in one of these
# places. All of them call, and some read nothing until the rides are over.
def have_a_full_paddock_call(folder, megabytes, has_room_for_all, places, dice):
    with serving(folder, STET_MEMORY=f"{megabytes}M"):
        riders = [Player(f"on{broom}") for broom in BROOMS]
        for rider, broom in zip(riders, BROOMS):
            assert "Tick 1" in rider.ask(f"ride {broom}")

        # The server admits four connections for each MB, if its store leaves it the room.
        may_be_full = not has_room_for_all
        readers = gather(megabytes - len(riders), places, may_be_full=may_be_full)
        stalled = gather(3 * megabytes, places, 1024, prefix="dozer", may_be_full=may_be_full)
        if has_room_for_all:
            assert visit("latecomer") == FULL
        place_of = {fan.name: fan.place for fan in readers + stalled}
        place_of |= {f"on{broom}": broom for broom in BROOMS}

        with Reading(readers) as reading, Reading(riders) as riding:
            for player in riders + readers + stalled:
                calls = [f"call {'x' * dice.choice([1, 30, 990, 990])}\n" for _ in range(9)]
                player.socket.sendall("".join(calls).encode())
            reading.catch_up()
            riding.send("l\n" * 10)
            riding.catch_up()
            with Reading(stalled) as late:
                for group in [late, late, reading, riding]:
                    group.catch_up()

        for name, heard in riding.heard.items():
            assert f"What gave {name} away".encode() in heard, name

        # A rider's fall takes them to the fence, so only the others are in one place throughout.
        heard_by = reading.heard | late.heard
        calls_by = {name: it.count(b"Heard by") for name, it in (heard_by | riding.heard).items()}
        for name, heard in heard_by.items():
            assert answers_to_calls(heard) == 9, name
            others = [it for it in place_of if it != name and place_of[it] == place_of[name]]
            calls = sum(map(calls_by.get, others))
            assert heard.count(b" calls: ") == calls or MISSED_NEWS in heard, name


def have_full_paddocks_call(folder, megabytes, has_room_for_all):
    for seed, places in enumerate([["clover"], ["fence"], EVERYWHERE]):
        have_a_full_paddock_call(folder, megabytes, has_room_for_all, places, random.Random(seed))


heckle_a_crowd_that_has_stopped_reading()
have_a_crowd_make_long_calls_at_once()
have_a_class_call()
have_full_paddocks_call("new", 64, has_room_for_all=True)

# With the code, this store takes over half of the memory, and then about three quarters.
fill_store("large")
have_full_paddocks_call("large", 16, has_room_for_all=False)
with serving("large"):
    ride_the_herd([f"more{number}" for number in range(700)])
have_full_paddocks_call("large", 16, has_room_for_all=False)
