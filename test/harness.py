# What the scripts share. The test runner sets PROGRAM and PORT.
import ipaddress
import itertools
import os
import socket
import subprocess

PORT = int(os.environ["PORT"])
BROOMS = ["clover", "thistle", "sorrel", "bramble", "nettle", "hemlock"]

connection_numbers = itertools.count()


def start_server(folder="data", **settings):
    command = [os.environ["PROGRAM"], "--listen", f"127.0.0.1:{PORT}", "--data", folder]
    server = subprocess.Popen(command, stdout=subprocess.PIPE, env=os.environ | settings)
    assert server.stdout.readline().startswith(b"listening")
    return server


# With no address, it comes from one that hasn't been used. On Linux, all of 127.0.0.0/8 is local.
def connect(address=None):
    address = address or str(ipaddress.ip_address("127.1.0.1") + next(connection_numbers))
    return socket.create_connection(("127.0.0.1", PORT), timeout=30, source_address=(address, 0))


class Player:
    def __init__(self, name):
        self.socket = connect()
        self.lines = self.socket.makefile("r", encoding="utf-8")
        assert f"Welcome, {name}." in self.ask(name)

    # A line that isn't a command follows each request, and its reply marks the end.
    def ask(self, line):
        self.socket.sendall(f"{line}\nover\n".encode())
        reply = ""
        while not (received := self.lines.readline()).startswith("That isn't a command"):
            assert received, "the server hung up"
            reply += received
        return reply

    def quit(self):
        self.socket.sendall(b"quit\n")
        self.lines.read()
        self.lines.close()
        self.socket.close()


# Gives a name and quits, and returns all that the server said.
def visit(name, address=None):
    with connect(address) as guest, guest.makefile("r") as lines:
        guest.sendall(f"{name}\nquit\n".encode())
        return lines.read()
