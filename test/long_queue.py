#!/usr/bin/env python3
"""Times the built server's warnings when 20,000 are due through the notice of the very last."""
import datetime
import statistics
import time
from concurrent.futures import ThreadPoolExecutor

from rig import Server, sign_in

TRANSECTS = 20
PARCELS = 1000
TIMED = 500
NEWEST = datetime.date.today() - datetime.timedelta(1)


def fill_transect(number):
    """Returns its parcels' lines in the queue. Their dates are five to nine years off."""
    crew, officer = sign_in("kim"), sign_in("ann")
    crew.expect_ok(f"SURVEY t{number} {NEWEST - datetime.timedelta(100)} 101")
    crew.expect_ok(f"SURVEY t{number} {NEWEST} 100")
    lines = []
    for lot in range(PARCELS):
        name = f"lot-{number}-{lot}"
        date = officer.expect_ok(f"REGISTER {name} t{number} {80 - lot / 100:.2f}")
        lines.append(f"{date} {name}")
    return lines


with Server():
    with ThreadPoolExecutor(TRANSECTS) as pool:
        queue = sorted(line for lines in pool.map(fill_transect, range(TRANSECTS)) for line in lines)

    crew, officer = sign_in("kim"), sign_in("ann")
    officer.expect_ok("WATCH")
    officer.expect_ok(f"NOTICE {queue[-1].split()[1]} 3650")
    assert officer.receive() == f"WARNING {queue[0]}"

    waits, writes = [], []
    for warning, next_warning in zip(queue[:TIMED], queue[1:]):
        began = time.monotonic()
        officer.expect_ok(f"ACK {warning}")
        assert officer.receive() == f"WARNING {next_warning}"
        waits.append(time.monotonic() - began)

    # An ACK is synced before it's answered, so the disk's share is timed with another write.
    officer.close()
    for _ in range(TIMED):
        began = time.monotonic()
        crew.expect_ok(f"SURVEY spare {NEWEST} 100")
        writes.append(time.monotonic() - began)

    wait, write = statistics.median(waits), statistics.median(writes)
    print(f"a warning followed its ACK in {wait * 1000:.2f} ms, and a write took {write * 1000:.2f} ms")
    assert wait - write < 0.010
