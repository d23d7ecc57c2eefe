"""What the scripts here use to run the built server and talk to it.

The test runner sets PROGRAM and PORT, and starts each script in an empty folder. It doesn't run
this file, which has no #! line.
"""
import os
import resource
import socket
import subprocess

PORT = int(os.environ["PORT"])
ROLES = {"kim": "CREW", "ann": "OFFICER"}
LOG = "server.log"


def token_of(name):
    return f"the-long-token-of-{name}"


class Server:
    """Runs for the length of a `with` block, and keeps its data across restarts."""

    def __init__(self, max_open_files=None):
        self.max_open_files = max_open_files

    def __enter__(self):
        self.start()
        return self

    def __exit__(self, *_):
        self.kill()

    def start(self):
        tokens = {f"{role}_TOKENS": f"{name}:{token_of(name)}" for name, role in ROLES.items()}
        with open(LOG, "a") as log:
            self.process = subprocess.Popen(
                [os.environ["PROGRAM"], "--listen", f"127.0.0.1:{PORT}"],
                env=os.environ | tokens,
                stdout=subprocess.PIPE,
                stderr=log,
                preexec_fn=self.limit_open_files if self.max_open_files else None,
            )
        if not self.process.stdout.readline().startswith(b"listening"):
            self.kill()
            raise AssertionError("the server didn't start")

    def limit_open_files(self):
        resource.setrlimit(resource.RLIMIT_NOFILE, (self.max_open_files, self.max_open_files))

    def kill(self):
        self.process.kill()
        self.process.wait()

    def stop_cleanly(self):
        self.process.terminate()
        assert self.process.wait(30) == 0, "the server didn't stop cleanly"

    def log(self):
        with open(LOG) as log:
            return log.read()


class Client:
    """One connection."""

    def __init__(self):
        self.stream = socket.create_connection(("127.0.0.1", PORT), timeout=60).makefile("rw")

    def receive(self):
        """Returns the next line, or None if the server has closed the connection."""
        line = self.stream.readline()
        if not line:
            return None
        assert line.endswith("\n"), f"a line was cut off: {line!r}"
        return line[:-1]

    def ask(self, request):
        """Returns the first line of the reply, whatever it is."""
        print(request, file=self.stream, flush=True)
        return self.receive()

    def expect_ok(self, request):
        """Returns what follows OK in the reply."""
        reply = self.ask(request)
        assert reply and reply.startswith("OK"), f"{request} gave {reply}"
        return reply[3:]

    def listing(self, request):
        """Returns the lines that follow `OK n`."""
        return [self.receive() for _ in range(int(self.expect_ok(request)))]

    def ask_to_sign_in(self, name):
        return self.ask(f"{ROLES[name]} {token_of(name)}")

    def close(self):
        self.stream.close()


def sign_in(name):
    """Returns a new connection for that person."""
    client = Client()
    reply = client.ask_to_sign_in(name)
    assert reply == f"OK {name}", f"signing in gave {reply}"
    return client
