#!/usr/bin/env python3
"""Fills the built server's slots with watching officers, and checks what the next client is told."""
import time

from rig import Client, Server

OPEN_FILES = 256


def try_sign_in():
    """Returns a client that has signed in, or None if it was turned away in the right manner."""
    client = Client()
    reply = client.ask_to_sign_in("ann")
    if reply == "OK ann":
        return client
    assert reply == "ERR busy", f"a full server answered {reply!r}"
    assert client.receive() is None, "a full server didn't just close the connection"
    client.close()
    return None


with Server(max_open_files=OPEN_FILES):
    watchers = []
    while client := try_sign_in():
        assert client.ask("WATCH") == "OK"
        watchers.append(client)
        assert len(watchers) < OPEN_FILES, "the server never filled up"
    assert len(watchers) >= OPEN_FILES // 2, f"the server was full after {len(watchers)} clients"

    for watcher in watchers:
        assert watcher.ask("QUEUE") == "OK 0"
    assert try_sign_in() is None

    # The slot is free once the server has seen the connection close.
    watchers.pop().close()
    deadline = time.monotonic() + 10
    while not try_sign_in():
        assert time.monotonic() < deadline, "a watcher's slot wasn't freed"
        time.sleep(0.1)
