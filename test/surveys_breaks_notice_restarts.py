#!/usr/bin/env python3
"""Runs the built server at its limits: many crews at once, then a transect with 1,000 parcels and
100 breaks, and 1,000 more parcels with notice. It's killed once and stopped cleanly once, and at the
end it has to send every warning in order.

SURVEYS is how many surveys the crews send.
"""
import datetime
import os
from concurrent.futures import ThreadPoolExecutor

from rig import Server, sign_in

SURVEYS = int(os.environ.get("SURVEYS", 2000))
CREWS = 50
PARCELS = 1000
BREAKS = 100
NEWEST = datetime.date(2020, 1, 1)
OLDEST = NEWEST - datetime.timedelta(SURVEYS - 1)


def read_queue():
    officer, lines = sign_in("ann"), []
    while page := officer.listing(f"QUEUE {lines[-1] if lines else ''}"):
        lines += page
    return lines


def read_surveys():
    officer, lines = sign_in("ann"), []
    while page := officer.listing(f"SURVEYS north {lines[-1][:10] if lines else ''}"):
        lines += page
    return lines


def replace_survey(day, position):
    assert sign_in("kim").expect_ok(f"SURVEY north {day} {position}") == str(SURVEYS)


def survey_from_many_crews():
    """The shoreline retreats 1 cm a day, and is at 100 m on the newest day."""

    def send_share(first_age):
        crew = sign_in("kim")
        for age in range(first_age, SURVEYS, CREWS):
            crew.expect_ok(f"SURVEY north {NEWEST - datetime.timedelta(age)} {100 + age / 100:.2f}")

    with ThreadPoolExecutor(CREWS) as pool:
        list(pool.map(send_share, range(CREWS)))


def register_parcels():
    """Returns their lines in the queue."""
    officer = sign_in("ann")
    for lot in reversed(range(PARCELS)):
        officer.expect_ok(f"REGISTER lot-{lot} north {100 - lot / 100:.2f}")
    queue = [f"{NEWEST + datetime.timedelta(lot)} lot-{lot}" for lot in range(PARCELS)]
    assert read_queue() == queue
    return queue


def check_moved_dates_survive_a_kill(server, queue):
    # A stray survey moves every date that isn't already the newest day.
    replace_survey(NEWEST, 9000)
    moved = read_queue()
    assert not set(moved) & set(queue[1:])

    server.kill()
    server.start()
    assert read_queue() == moved

    replace_survey(NEWEST, 100)
    assert read_queue() == queue


def mark_breaks():
    """Puts a break on each of the oldest days, and returns the lines that BREAKS should give."""
    crew = sign_in("kim")
    lines = []
    for unused in range(BREAKS):
        day = OLDEST + datetime.timedelta(unused)
        assert crew.expect_ok(f"BREAK north {day} storm") == str(SURVEYS - unused)
        lines.append(f"{day} storm {'in-force' if unused == BREAKS - 1 else 'past'}")
    return lines


def check_unused_survey_moves_nothing(queue):
    replace_survey(OLDEST, -9000)
    assert read_queue() == queue


def register_parcels_with_notice():
    """Returns their lines in the queue. They're five to nine years off, so only notice makes them due."""
    crew, officer = sign_in("kim"), sign_in("ann")
    today = datetime.date.today()
    for age, position in [(100, 101), (0, 100)]:
        crew.expect_ok(f"SURVEY south {today - datetime.timedelta(age + 1)} {position}")
    lines = []
    for lot in range(PARCELS):
        date = officer.expect_ok(f"REGISTER far-{lot} south {80 - lot / 100:.2f}")
        officer.expect_ok(f"NOTICE far-{lot} 3650")
        lines.append(f"{date} far-{lot}")
    return lines


def check_breaks_survive_a_clean_stop(server, breaks):
    server.stop_cleanly()
    server.start()
    assert sign_in("ann").listing("BREAKS north") == breaks
    unused = BREAKS - 1
    usage = [line.split()[2] for line in read_surveys()]
    assert usage == ["unused"] * unused + ["used"] * (SURVEYS - unused)


def check_warnings_come_in_order(server, queue):
    officer = sign_in("ann")
    officer.expect_ok("WATCH")
    for warning in queue:
        assert officer.receive() == f"WARNING {warning}"
        officer.expect_ok(f"ACK {warning}")
    assert officer.listing("QUEUE") == []
    assert server.log().count("warning sent") == 2 * PARCELS


with Server() as server:
    survey_from_many_crews()
    queue = register_parcels()
    check_moved_dates_survive_a_kill(server, queue)
    breaks = mark_breaks()
    check_unused_survey_moves_nothing(queue)
    queue += register_parcels_with_notice()
    check_breaks_survive_a_clean_stop(server, breaks)
    check_warnings_come_in_order(server, queue)
