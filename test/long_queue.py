#!/usr/bin/env python3
"""Times the built server's warnings when 20,000 are due through the notice of the very last.

The test runner sets PROGRAM and PORT.
"""
import datetime
import os
import socket
import statistics
import subprocess
import time
from concurrent.futures import ThreadPoolExecutor

PORT = int(os.environ["PORT"])
TRANSECTS = 20
PARCELS = 1000
TIMED = 500
TOKENS = {"CREW": "the-long-token-of-kim", "OFFICER": "the-long-token-of-ann"}
NEWEST = datetime.date.today() - datetime.timedelta(1)


def connect(role):
    client = socket.create_connection(("127.0.0.1", PORT), timeout=60).makefile("rw")
    ask(client, f"{role} {TOKENS[role]}")
    return client


def ask(client, request):
    """Returns what follows OK in the reply."""
    print(request, file=client, flush=True)
    reply = client.readline().rstrip("\n")
    assert reply.startswith("OK"), f"{request} gave {reply}"
    return reply[3:]


def fill_transect(number):
    """Returns its parcels' lines in the queue. Their dates are five to nine years off."""
    crew, officer = connect("CREW"), connect("OFFICER")
    ask(crew, f"SURVEY t{number} {NEWEST - datetime.timedelta(100)} 101")
    ask(crew, f"SURVEY t{number} {NEWEST} 100")
    lines = []
    for lot in range(PARCELS):
        name = f"lot-{number}-{lot}"
        date = ask(officer, f"REGISTER {name} t{number} {80 - lot / 100:.2f}")
        lines.append(f"{date} {name}")
    return lines


server = subprocess.Popen(
    [os.environ["PROGRAM"], "--listen", f"127.0.0.1:{PORT}"],
    env=os.environ | {f"{role}_TOKENS": f"{token[-3:]}:{token}" for role, token in TOKENS.items()},
    stdout=subprocess.PIPE,
    stderr=open("server.log", "a"),
)
try:
    assert server.stdout.readline().startswith(b"listening"), "the server didn't start"
    with ThreadPoolExecutor(TRANSECTS) as pool:
        queue = sorted(line for lines in pool.map(fill_transect, range(TRANSECTS)) for line in lines)

    crew, officer = connect("CREW"), connect("OFFICER")
    ask(officer, "WATCH")
    ask(officer, f"NOTICE {queue[-1].split()[1]} 3650")
    assert officer.readline() == f"WARNING {queue[0]}\n"

    waits, writes = [], []
    for warning, next_warning in zip(queue[:TIMED], queue[1:]):
        began = time.monotonic()
        ask(officer, f"ACK {warning}")
        assert officer.readline() == f"WARNING {next_warning}\n"
        waits.append(time.monotonic() - began)

    # An ACK is synced before it's answered, so the disk's share is timed with another write.
    officer.close()
    for _ in range(TIMED):
        began = time.monotonic()
        ask(crew, f"SURVEY spare {NEWEST} 100")
        writes.append(time.monotonic() - began)

    wait, write = statistics.median(waits), statistics.median(writes)
    print(f"a warning followed its ACK in {wait * 1000:.2f} ms, and a write took {write * 1000:.2f} ms")
    assert wait - write < 0.010
finally:
    server.kill()
    server.wait()
