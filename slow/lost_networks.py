#!/usr/bin/env python3
# Has players lose their networks on the built server, and waits the five minutes on a real clock.
import ctypes
import socket
import struct
import time

from harness import Fan, Player, Reading, heckle, serving, visit

SO_ATTACH_FILTER = 26
RETURN_NOTHING = ctypes.create_string_buffer(struct.pack("HBBI", 6, 0, 0, 0))


def discard_every_packet(player):
    program = struct.pack("HP", 1, ctypes.addressof(RETURN_NOTHING))
    player.socket.setsockopt(socket.SOL_SOCKET, SO_ATTACH_FILTER, program)


with serving("data"):
    rider = Player("ann")
    rider.ask("sign hello\nride clover\nl")
    lost = [
        rider,
        Fan("bo", "nettle"),
        Fan("unsent", "thistle"),
        Fan("late", "hemlock"),
        Fan("flooded", "bramble"),
    ]
    cy, di, ed = Fan("cy", "nettle"), Fan("di", "sorrel"), Fan("ed", "bramble")
    time.sleep(1)
    for player in lost:
        discard_every_packet(player)

    with Reading([ed]):
        for second in range(0, 300, 30):
            cy.ask("call anyone there?")
            if second == 90:
                visit("caller", ["watch hemlock", "call hello"])
            heckle("bramble", visits=5)
            time.sleep(29.5)

    assert [row.split()[0] for row in cy.ask("who").splitlines()[1:]] == ["cy", "di", "ed"]
    ann = Player("ann")
    assert "ann         at the fence\n" in ann.ask("who")
    assert ann.ask("replay ann").splitlines()[2:] == ["   1  left     -"]
