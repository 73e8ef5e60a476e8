#!/usr/bin/env python3
"""Cancels a cut while the built broker, with little memory, is full of clients that don't read."""
import os
import resource
import shutil
import time
from contextlib import contextmanager, suppress
from pathlib import Path

from harness import (
    DAY, SETTINGS, TOKENS, Client, broker, ordinary_table, send_longest_statements, span,
)

FILES_NEEDED = 4096
FEEDS = 20  # that read what they're sent
SUBSCRIBE = "SUBSCRIBE m 10080 10\n"

# The writes of the nth member of each crowd. Most ask for more replies than the network can hold.
FLOODS = {
    "outages": lambda n: ["OUTAGES m\n" * 1000],
    "stages": lambda n: ["STAGES\n" * 1000],
    "statements": lambda n: ["STATEMENTS\n" * 1000],
    "small requests": lambda n: ["PING\nLOGIN\nRETIRE m\nOUTAGES x\n" * 20_000],
    "suppliers": lambda n: [f"LOGIN supplier {TOKENS['supplier']}\n", "OUTAGES m\n" * 1000],
    "silent feeds": lambda n: [SUBSCRIBE],
    "pinging feeds": lambda n: [SUBSCRIBE + "PI", "NG\n" + "PING\n" * 120_000],
    "feeds that begin behind": lambda n: ["OUTAGES m\n" * (20 + n % 40) + SUBSCRIBE],
}


@contextmanager
def small_broker(folder, memory):
    with open(f"{folder}.log", "w") as log:
        with broker(folder, settings=SETTINGS | {"STET_MEMORY": memory}, log=log) as process:
            yield process
    assert "task stopped" not in Path(f"{folder}.log").read_text(), "it ran out of memory"


def announce_days(days):
    supplier, operator = Client("supplier"), Client("operator")
    supplier.run(ordinary_table("a"), "METER m a")
    supplier.close()
    operator.run(f"ANNOUNCE {span(0, days * DAY)} 4")
    return operator


def open_feeds(days):
    feeds = [Client() for _ in range(FEEDS)]
    for feed in feeds:
        feed.send("SUBSCRIBE m 30")
        assert len(feed.listing("OK")) == 3 * days + 1
    return feeds


def send_without_waiting(client, text):
    client.socket.setblocking(False)
    with suppress(ConnectionError):  # The broker may turn it away.
        client.socket.send(text.encode())


@contextmanager
def promptly():
    start = time.monotonic()
    yield
    assert time.monotonic() - start < 5


def check_cancellation(operator, feeds):
    """An operator can cancel the second day, another can sign in, and every feed is told."""
    with promptly():
        operator.run(f"ANNOUNCE {span(DAY, 2 * DAY)} 0")
    with promptly():
        Client("operator").close()
    for feed in feeds:
        assert feed.listing("UPDATE") == [
            f"REMOVE {span(DAY + 360, DAY + 510)}",
            f"REMOVE {span(DAY + 840, DAY + 990)}",
            f"CHANGE {span(DAY - 120, DAY + 30)} {span(DAY - 120, DAY)}",
            f"CHANGE {span(2 * DAY - 120, 2 * DAY + 30)} {span(2 * DAY, 2 * DAY + 30)}",
        ]
        feed.send("PING")
        assert feed.line() == "PONG"


def check_two_thousand_strangers(days):
    with small_broker(f"days-{days}", "256M"):
        operator = announce_days(days)
        feeds = open_feeds(days)
        crowd = []
        for _ in range(2000):
            crowd.append(Client())
            send_without_waiting(crowd[-1], "OUTAGES m\n" * 1000)
            time.sleep(0.004)
        time.sleep(2)
        check_cancellation(operator, feeds)
        for client in crowd + feeds + [operator]:
            client.close()


def save_longest_lists(folder):
    """Saves 88 days of cuts in 1,999 periods, and 100 of the longest statements."""
    with small_broker(folder, "64M"):
        operator = announce_days(88)
        send_longest_statements(operator, hours=1998)
        operator.close()


def wait_until_quiet(process):
    """Gives the broker up to three seconds to get as far as it can with the crowd's requests."""
    used = None
    for _ in range(15):
        before, used = used, Path(f"/proc/{process.pid}/stat").read_text().split()[13:15]
        if used == before:
            return
        time.sleep(0.2)


def take_every_seat(process, flood):
    """The crowd takes every connection that a meter could have, of the 512 that 64 MB gives."""
    crowd = [Client() for _ in range(512 - 16 - FEEDS)]
    for texts in zip(*map(flood, range(len(crowd)))):
        for client, text in zip(crowd, texts):
            send_without_waiting(client, text)
        wait_until_quiet(process)
    return crowd


def rush_in(process, flood):
    """More clients come at once than the broker has room for, and each sends all that it has."""
    crowd = []
    for n in range(600):
        crowd.append(Client())
        send_without_waiting(crowd[-1], "".join(flood(n)))
    wait_until_quiet(process)
    return crowd


def check_crowd(saved, name, arrive):
    title = f"{name} ({arrive.__name__})"
    print(f"a crowd of {title}", flush=True)
    with small_broker(shutil.copytree(saved, title), "64M") as process:
        feeds, operator = open_feeds(88), Client("operator")
        crowd = arrive(process, FLOODS[name])
        check_cancellation(operator, feeds)
        for client in crowd + feeds + [operator]:
            client.close()


def main():
    _, most_files = resource.getrlimit(resource.RLIMIT_NOFILE)
    if most_files < FILES_NEEDED:
        Path(os.environ["SKIP_FILE"]).write_text(f"ulimit -Hn is under {FILES_NEEDED}")
        return
    resource.setrlimit(resource.RLIMIT_NOFILE, (FILES_NEEDED, most_files))

    for days in [9, 88]:
        check_two_thousand_strangers(days)

    save_longest_lists("longest")
    for name in FLOODS:
        check_crowd("longest", name, take_every_seat)
    for name in ["pinging feeds", "suppliers"]:
        check_crowd("longest", name, rush_in)


if __name__ == "__main__":
    main()
