"""What the scripts in this folder share: a running broker, its clients, and sample requests.

PROGRAM is the built program, and PORT is a free port. `stet test --scripts` sets both.
"""
import os
import socket
import subprocess
from contextlib import contextmanager
from datetime import datetime, timedelta, timezone

PORT = int(os.environ["PORT"])
TOKENS = {"operator": "operator-0123456789abcdef", "supplier": "supplier-0123456789abcdef"}
SETTINGS = os.environ | {f"{role.upper()}_TOKENS": f"test:{token}" for role, token in TOKENS.items()}
DAY = 1440

# Everything happens from the day after tomorrow, so no outage begins during the run.
FIRST_DAY = datetime.now(timezone(timedelta(hours=2))).replace(hour=0, minute=0) + timedelta(days=2)


def span(start, end):
    return " ".join(f"{FIRST_DAY + timedelta(minutes=at):%Y-%m-%dT%H:%M}" for at in (start, end))


def table(area, slots):
    return f"TABLE {area} " + " ".join(f"{day}/{slot}" for day in range(1, 32) for slot in slots)


def ordinary_table(area):
    """Three cuts a day, which is what README.md's limit on memory allows for."""
    return table(area, ["06:00-08:30/1", "14:00-16:30/2", "22:00-00:30/3"])


def send_longest_statements(operator, hours):
    """Sends 100 statements of 200 periods, which give each of the first hours its own period.

    Their stages are all 10 or higher.
    """
    for n in range(100):
        starts = ((n * 200 + at) % hours * 60 for at in range(200))
        periods = " ".join(f"{span(start, start + 60)} {10 + n % 7}" for start in starts)
        operator.run(f"STATEMENT {n:064} {periods}")


class Client:
    def __init__(self, role=None):
        self.socket = socket.create_connection(("127.0.0.1", PORT), timeout=60)
        self.input = self.socket.makefile()
        if role:
            self.run(f"LOGIN {role} {TOKENS[role]}")

    def send(self, *lines):
        self.socket.sendall("".join(line + "\n" for line in lines).encode())

    def close(self):
        self.input.close()
        self.socket.close()

    def leave(self):
        """Closes the connection, and waits for the broker to do the same."""
        self.socket.shutdown(socket.SHUT_WR)
        self.input.read()
        self.close()

    def line(self):
        return self.input.readline().rstrip("\n")

    def run(self, *commands):
        self.send(*commands)
        for command in commands:
            reply = self.line()
            assert reply == "OK", (command[:80], reply)

    def listing(self, word):
        header = self.line().split()
        assert header[0] == word, header
        return [self.line() for _ in range(int(header[-1]))]


def command_line(folder):
    return [os.environ["PROGRAM"], "--listen", f"127.0.0.1:{PORT}", "--data", folder]


@contextmanager
def broker(folder, preexec_fn=None, settings=SETTINGS, log=None):
    process = subprocess.Popen(
        command_line(folder),
        env=settings,
        stdout=subprocess.PIPE,
        stderr=log,
        umask=0,
        preexec_fn=preexec_fn,
    )
    try:
        assert process.stdout.readline().startswith(b"listening on")
        yield process
    finally:
        process.kill()
        process.wait()
