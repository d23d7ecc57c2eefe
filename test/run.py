#!/usr/bin/env python3
"""Runs the built server on real sockets, with many crews at once, a full transect and a kill.

The test runner sets PROGRAM and PORT. SURVEYS is how many surveys the crews send.
"""
import datetime
import os
import socket
import subprocess
from concurrent.futures import ThreadPoolExecutor

PORT = int(os.environ["PORT"])
SURVEYS = int(os.environ.get("SURVEYS", 2000))
CREWS = 50
PARCELS = 1000
BREAKS = 100
TOKENS = {"CREW": "the-long-token-of-kim", "OFFICER": "the-long-token-of-ann"}
NEWEST = datetime.date(2020, 1, 1)
OLDEST = NEWEST - datetime.timedelta(SURVEYS - 1)


def start_server():
    settings = {f"{role}_TOKENS": f"{token[-3:]}:{token}" for role, token in TOKENS.items()}
    process = subprocess.Popen(
        [os.environ["PROGRAM"], "--listen", f"127.0.0.1:{PORT}"],
        env=os.environ | settings,
        stdout=subprocess.PIPE,
        stderr=open("server.log", "a"),
    )
    assert process.stdout.readline().startswith(b"listening"), "the server didn't start"
    return process


class Client:
    def __init__(self, role):
        self.stream = socket.create_connection(("127.0.0.1", PORT), timeout=60).makefile("rw")
        self.send(f"{role} {TOKENS[role]}")

    def receive(self):
        return self.stream.readline().rstrip("\n")

    def send(self, request):
        """Returns what follows OK in the reply."""
        print(request, file=self.stream, flush=True)
        reply = self.receive()
        assert reply.startswith("OK"), f"{request} gave {reply}"
        return reply[3:]

    def listing(self, request):
        return [self.receive() for _ in range(int(self.send(request)))]

    def queue(self):
        lines = []
        while page := self.listing(f"QUEUE {lines[-1] if lines else ''}"):
            lines += page
        return lines

    def surveys(self):
        lines = []
        while page := self.listing(f"SURVEYS north {lines[-1][:10] if lines else ''}"):
            lines += page
        return lines


def send_surveys(crew):
    """The shoreline retreats 1 cm a day, and is at 100 m on the newest day."""
    client = Client("CREW")
    for age in range(crew, SURVEYS, CREWS):
        client.send(f"SURVEY north {NEWEST - datetime.timedelta(age)} {100 + age / 100:.2f}")


def mark_breaks():
    """Puts a break on each of the oldest days, and returns the lines that BREAKS should give."""
    crew = Client("CREW")
    lines = []
    for unused in range(BREAKS):
        day = OLDEST + datetime.timedelta(unused)
        assert crew.send(f"BREAK north {day} storm") == str(SURVEYS - unused)
        lines.append(f"{day} storm {'in-force' if unused == BREAKS - 1 else 'past'}")
    return lines


server = start_server()
try:
    with ThreadPoolExecutor(CREWS) as pool:
        list(pool.map(send_surveys, range(CREWS)))

    officer = Client("OFFICER")
    for lot in reversed(range(PARCELS)):
        officer.send(f"REGISTER lot-{lot} north {100 - lot / 100:.2f}")
    expected = [f"{NEWEST + datetime.timedelta(lot)} lot-{lot}" for lot in range(PARCELS)]
    assert officer.queue() == expected

    # A stray survey moves every date that isn't already the newest day.
    assert Client("CREW").send(f"SURVEY north {NEWEST} 9000") == str(SURVEYS)
    moved = officer.queue()
    assert not set(moved) & set(expected[1:])

    server.kill()
    server.wait()
    server = start_server()
    officer = Client("OFFICER")
    assert officer.queue() == moved

    Client("CREW").send(f"SURVEY north {NEWEST} 100")
    assert officer.queue() == expected

    # A stray survey from before the breaks moves nothing.
    breaks = mark_breaks()
    assert Client("CREW").send(f"SURVEY north {OLDEST} -9000") == str(SURVEYS)
    assert officer.queue() == expected

    # These parcels' dates are five to nine years off, so only their notice brings them due.
    today = datetime.date.today()
    for age, position in [(100, 101), (0, 100)]:
        Client("CREW").send(f"SURVEY south {today - datetime.timedelta(age + 1)} {position}")
    early = []
    for lot in range(PARCELS):
        date = officer.send(f"REGISTER far-{lot} south {80 - lot / 100:.2f}")
        officer.send(f"NOTICE far-{lot} 3650")
        early.append(f"{date} far-{lot}")

    server.terminate()
    assert server.wait(30) == 0, "the server didn't stop cleanly"
    server = start_server()

    officer = Client("OFFICER")
    assert officer.listing("BREAKS north") == breaks
    unused = BREAKS - 1
    usage = [line.split()[2] for line in officer.surveys()]
    assert usage == ["unused"] * unused + ["used"] * (SURVEYS - unused)

    officer.send("WATCH")
    for warning in expected + early:
        assert officer.receive() == f"WARNING {warning}"
        officer.send(f"ACK {warning}")
    assert officer.queue() == []
    assert open("server.log").read().count("warning sent") == 2 * PARCELS
finally:
    server.kill()
    server.wait()
