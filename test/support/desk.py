"""Starts the built server and talks to it, for the scripts in test/ and slow/."""
import datetime
import os
import socket
import subprocess
import time

PORT = int(os.environ["PORT"])
COMMAND = [os.environ["PROGRAM"], "--port", str(PORT), "--data", "data"]
OPENING_DAY = datetime.date.today() + datetime.timedelta(days=30)


def day(offset):
    return OPENING_DAY + datetime.timedelta(days=offset)


class Desk:
    def __init__(self, **settings):
        self.environment = {**os.environ, **settings}

    def __enter__(self):
        self.server = subprocess.Popen(COMMAND, stdout=subprocess.PIPE, env=self.environment)
        assert self.server.stdout.readline().startswith(b"listening")
        self.stream = socket.create_connection(("127.0.0.1", PORT), timeout=120).makefile("rw")
        return self

    def __exit__(self, *_):
        self.server.kill()
        self.server.wait()

    def send(self, line, expected="OK"):
        """Returns the reply's lines, the last of which has to start as expected."""
        started = time.monotonic()
        print(line, file=self.stream, flush=True)
        lines = [self.stream.readline()]
        while lines[-1].startswith(" "):
            lines.append(self.stream.readline())
        assert lines[-1].startswith(expected), f"{line[:80]} gave {lines[-1]!r}"
        if (seconds := time.monotonic() - started) > 0.2:
            print(f"{seconds:.1f} s: {line[:60]}", flush=True)
        return lines

    def plan_and_confirm(self, exhibition):
        offer = self.send(f"PLAN {exhibition}")[-1]
        return self.send(offer[offer.index("CONFIRM"):].strip())
