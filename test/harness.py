# What the scripts share. The test runner sets PROGRAM and PORT.
import contextlib
import ipaddress
import itertools
import os
import random
import re
import selectors
import socket
import subprocess
import threading
import time
from concurrent.futures import ThreadPoolExecutor

PORT = int(os.environ["PORT"])
BROOMS = ["clover", "thistle", "sorrel", "bramble", "nettle", "hemlock"]
EVERYWHERE = BROOMS + ["fence"]  # The places where a player can stand.
SHORT_CALL = "call " + "x" * 30
LONG_CALL = "call " + "x" * 990
FULL = "The paddock is full. Try again soon.\n"

connection_numbers = itertools.count()


# Runs the server inside a `with`. At the end it's killed, unless it's to `shut_down` cleanly.
@contextlib.contextmanager
def serving(folder, shut_down=False, log=None, **settings):
    command = [os.environ["PROGRAM"], "--listen", f"127.0.0.1:{PORT}", "--data", folder]
    server = subprocess.Popen(command, stdout=subprocess.PIPE, stderr=log, env=os.environ | settings)
    try:
        assert server.stdout.readline().startswith(b"listening")
        yield server
        assert server.poll() is None, "the server stopped"
        if shut_down:
            server.terminate()
            assert server.wait(10) == 0
    finally:
        server.kill()
        server.wait()


def wait_until(is_done, complaint, seconds=30):
    deadline = time.monotonic() + seconds
    while not is_done():
        assert time.monotonic() < deadline, complaint
        time.sleep(0.05)


# With no address, it comes from one that hasn't been used. On Linux, all of 127.0.0.0/8 is local.
def connect(address=None, receive_buffer=None):
    address = address or str(ipaddress.ip_address("127.1.0.1") + next(connection_numbers))
    client = socket.socket()
    if receive_buffer:
        client.setsockopt(socket.SOL_SOCKET, socket.SO_RCVBUF, receive_buffer)
    client.settimeout(30)
    client.bind((address, 0))
    client.connect(("127.0.0.1", PORT))
    return client


class TurnedAway(Exception):
    pass


class Player:
    def __init__(self, name, receive_buffer=None):
        self.name = name
        self.socket = connect(receive_buffer=receive_buffer)
        self.lines = self.socket.makefile("r", encoding="utf-8")
        assert f"Welcome, {name}." in self.ask(name)

    # A line that isn't a command follows each request, and its reply marks the end.
    def ask(self, line):
        self.socket.sendall(f"{line}\nover\n".encode())
        reply = ""
        while not (received := self.lines.readline()).startswith("That isn't a command"):
            if received == FULL:
                raise TurnedAway
            assert received, "the server hung up"
            reply += received
        return reply

    def quit(self):
        self.socket.sendall(b"quit\n")
        self.lines.read()
        self.close()

    def close(self):
        self.lines.close()
        self.socket.close()


def move_to(place):
    return "unwatch" if place == "fence" else f"watch {place}"


# A player who goes straight to one place.
class Fan(Player):
    def __init__(self, name, place, receive_buffer=None):
        super().__init__(name, receive_buffer)
        self.place = place
        self.ask(move_to(place))


# Gives a name, types these lines and quits. Returns all that the server said.
def visit(name, lines=(), address=None):
    with connect(address) as guest, guest.makefile("r") as told:
        guest.sendall("\n".join([name, *lines, "quit\n"]).encode())
        return told.read()


# Makes ten long calls in this place on each visit, since a new connection has new breath.
def heckle(place, visits):
    for number in range(visits):
        told = visit(f"heckler{number}", [move_to(place)] + [LONG_CALL] * 10)
        assert told.endswith("Mind the gate on your way out.\n"), told


# Has each name ride all six brooms, with 12 random leans and `off` for each ride.
def ride_the_herd(names):
    def ride_as_each(broom):
        dice = random.Random(broom + names[0])
        for name in dice.sample(names, len(names)):
            lines = [f"ride {broom}", *dice.choices("lrf", k=12), "off"]
            while "is here already" in (told := visit(name, lines)):
                pass
            assert "Tick 1" in told, told

    with ThreadPoolExecutor(len(BROOMS)) as pool:
        list(pool.map(ride_as_each, BROOMS))


# With a limit of 16M, the log says how much the store and the code take.
def megabytes_used(folder):
    with serving(folder, shut_down=True, log=subprocess.PIPE, STET_MEMORY="16M") as server:
        pass
    return int(re.search(rb"Data and code now use (\d+) MB", server.stderr.read())[1])


# Has 2,500 names ride, which takes nearly 10 MB with the code. A quick build has more code, and
# gets there with fewer.
def fill_store(folder):
    for first in range(0, 2500, 250):
        with serving(folder):
            ride_the_herd([f"old{number}" for number in range(first, first + 250)])
        if megabytes_used(folder) >= 10:
            break


# Returns this many fans, spread evenly over the places. A small buffer makes a fan slow to join, so
# many join at once.
def gather(count, places, receive_buffer=None, prefix="fan", may_be_full=False):
    def join(number):
        with contextlib.suppress(TurnedAway if may_be_full else ()):
            return Fan(f"{prefix}{number}", places[number % len(places)], receive_buffer)

    with ThreadPoolExecutor(16 if receive_buffer else 1) as pool:
        return [fan for fan in pool.map(join, range(count)) if fan]


# Inside its `with`, these players read all the time. Nobody may be cut off.
class Reading:
    def __init__(self, players):
        self.players = players
        self.heard = {player.name: bytearray() for player in players}
        self.cut_off = []
        self.is_over = False
        self.thread = threading.Thread(target=self.read)

    def __enter__(self):
        # With a window smaller than a segment, Linux may send only 2 KB a second.
        for player in self.players:
            player.socket.setsockopt(socket.SOL_SOCKET, socket.SO_RCVBUF, 1 << 17)
            player.socket.setsockopt(socket.IPPROTO_TCP, socket.TCP_WINDOW_CLAMP, 1 << 17)
        self.thread.start()
        return self

    def __exit__(self, *_):
        self.is_over = True
        self.thread.join()
        assert not self.cut_off, f"{len(self.cut_off)} were cut off"

    def read(self):
        with selectors.DefaultSelector() as selector:
            for player in self.players:
                selector.register(player.socket, selectors.EVENT_READ, player.name)
            while not self.is_over:
                for key, _ in selector.select(0.05):
                    received = b""
                    with contextlib.suppress(ConnectionError):
                        received = key.fileobj.recv(1 << 16)
                    self.heard[key.data] += received
                    if not received:
                        self.cut_off.append(key.data)
                        selector.unregister(key.fileobj)

    # Has them all send these lines at once.
    def send(self, lines):
        for player in self.players:
            player.socket.sendall(f"{lines}\n".encode())

    # Waits until each has read the replies to all that they've sent, and any news from before now.
    def catch_up(self, seconds=30):
        starts = {name: len(heard) for name, heard in self.heard.items()}
        self.send("over")
        for name, heard in self.heard.items():
            wait_until(
                lambda: self.cut_off or heard.find(b"That isn't a command", starts[name]) >= 0,
                f"{name} wasn't answered",
                seconds,
            )


# Returns how many of these new addresses were welcomed. The others have to be told why not.
def rush(addresses):
    welcomed = 0
    for number in range(addresses):
        told = visit(f"passer{number}")
        assert ("Welcome" in told) != told.endswith(FULL), told
        welcomed += "Welcome" in told
    return welcomed
