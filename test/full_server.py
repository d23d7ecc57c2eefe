#!/usr/bin/env python3
"""Fills the built server's slots with watching officers, and checks what the next client is told.

The test runner sets PROGRAM and PORT.
"""
import os
import resource
import socket
import subprocess
import time

PORT = int(os.environ["PORT"])
OPEN_FILES = 256
SIGN_IN = "OFFICER the-long-token-of-ann"


def connect():
    return socket.create_connection(("127.0.0.1", PORT), timeout=30).makefile("rw")


def ask(client, request):
    print(request, file=client, flush=True)
    return client.readline()


def try_sign_in():
    """Returns a client that has signed in, or None if it was turned away in the right manner."""
    client = connect()
    reply = ask(client, SIGN_IN)
    if reply == "OK ann\n":
        return client
    assert reply == "ERR busy\n", f"a full server answered {reply!r}"
    assert client.read() == "", "a full server didn't just close the connection"
    client.close()
    return None


server = subprocess.Popen(
    [os.environ["PROGRAM"], "--listen", f"127.0.0.1:{PORT}"],
    env=os.environ | {"CREW_TOKENS": "{}", "OFFICER_TOKENS": "ann:the-long-token-of-ann"},
    stdout=subprocess.PIPE,
    stderr=open("server.log", "a"),
    preexec_fn=lambda: resource.setrlimit(resource.RLIMIT_NOFILE, (OPEN_FILES, OPEN_FILES)),
)
try:
    assert server.stdout.readline().startswith(b"listening"), "the server didn't start"

    watchers = []
    while client := try_sign_in():
        assert ask(client, "WATCH") == "OK\n"
        watchers.append(client)
        assert len(watchers) < OPEN_FILES, "the server never filled up"
    assert len(watchers) >= OPEN_FILES // 2, f"the server was full after {len(watchers)} clients"

    for watcher in watchers:
        assert ask(watcher, "QUEUE") == "OK 0\n"
    assert try_sign_in() is None

    # The slot is free once the server has seen the connection close.
    watchers.pop().close()
    deadline = time.monotonic() + 10
    while not try_sign_in():
        assert time.monotonic() < deadline, "a watcher's slot wasn't freed"
        time.sleep(0.1)
finally:
    server.kill()
    server.wait()
