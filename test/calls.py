#!/usr/bin/env python3
# Has crowds call on the built server, since a scene has no memory limit.
import re

from harness import Player, Reading, gather, serving

LONG_CALL = "call " + "x" * 990


def answers_to_calls(heard):
    return len(re.findall(rb"^Heard by \d+\.$", heard, re.MULTILINE))


def start_ride():
    ann = Player("ann")
    assert "Tick 3" in ann.ask("ride clover\nl\nr")
    return ann


def finish_ride(ann):
    assert "ann leans forward." in ann.ask("f")
    assert "ann slides off Clover after 3 ticks." in ann.ask("off")
    assert "   3  forward" in ann.ask("replay ann")


def heckle(visits, place):
    for number in range(visits):
        heckler = Player(f"heckler{number}")
        heckler.ask(place + f"\n{LONG_CALL}" * 10)
        heckler.quit()


def heckle_a_crowd_that_has_stopped_reading():
    with serving("stopped", STET_MEMORY="64M"):
        ann = start_ride()
        crowd = gather(240, ["watch clover"], receive_buffer=1024)
        with Reading([ann]):
            heckle(50, "watch clover")
        finish_ride(ann)
        with Reading(crowd) as reading:
            reading.catch_up()


def have_a_crowd_make_long_calls_at_once():
    with serving("at_once", STET_MEMORY="64M"):
        ann = start_ride()
        with Reading(gather(240, ["watch clover"])) as reading:
            reading.send(LONG_CALL)
            reading.catch_up()
            finish_ride(ann)
        assert all(answers_to_calls(heard) == 1 for heard in reading.heard.values())


heckle_a_crowd_that_has_stopped_reading()
have_a_crowd_make_long_calls_at_once()
