#!/usr/bin/env python3
"""Cancels a cut while the built broker, with little memory, is full of clients that don't read.

PROGRAM is the program, and PORT is a free port.
"""
import os
import resource
import socket
import time
from contextlib import contextmanager, suppress
from pathlib import Path

from load import Client, DAY, PORT, SETTINGS, broker, span, table

FILES_NEEDED = 4096
ORDINARY_TABLE = table("a", ["06:00-08:30/1", "14:00-16:30/2", "22:00-00:30/3"])


@contextmanager
def small_broker(folder, memory):
    with open(f"{folder}.log", "w") as log:
        with broker(folder, settings=SETTINGS | {"STET_MEMORY": memory}, log=log) as process:
            yield process


def announce_days(days):
    supplier, operator = Client("supplier"), Client("operator")
    supplier.run(ORDINARY_TABLE, "METER m a")
    supplier.close()
    operator.run(f"ANNOUNCE {span(0, days * DAY)} 4")
    return operator


def open_feeds(days):
    feeds = [Client() for _ in range(20)]
    for feed in feeds:
        feed.send("SUBSCRIBE m 30")
        assert len(feed.listing("OK")) == 3 * days + 1
    return feeds


def send_and_never_read(text):
    client = socket.create_connection(("127.0.0.1", PORT), timeout=60)
    client.setblocking(False)
    with suppress(ConnectionError):  # The broker may turn it away.
        client.send(text.encode())
    return client


@contextmanager
def promptly():
    start = time.monotonic()
    yield
    assert time.monotonic() - start < 5


def check_cancellation(operator, feeds):
    """An operator can cancel the second day, another can sign in, and every feed is told."""
    with promptly():
        operator.run(f"ANNOUNCE {span(DAY, 2 * DAY)} 0")
    with promptly():
        Client("operator").close()
    for feed in feeds:
        assert feed.listing("UPDATE") == [
            f"REMOVE {span(DAY + 360, DAY + 510)}",
            f"REMOVE {span(DAY + 840, DAY + 990)}",
            f"CHANGE {span(DAY - 120, DAY + 30)} {span(DAY - 120, DAY)}",
            f"CHANGE {span(2 * DAY - 120, 2 * DAY + 30)} {span(2 * DAY, 2 * DAY + 30)}",
        ]
        feed.send("PING")
        assert feed.line() == "PONG"


def check_two_thousand_strangers(days):
    with small_broker(f"days-{days}", "256M"):
        operator = announce_days(days)
        feeds = open_feeds(days)
        crowd = []
        for _ in range(2000):
            crowd.append(send_and_never_read("OUTAGES m\n" * 1000))
            time.sleep(0.004)
        time.sleep(2)
        check_cancellation(operator, feeds)
        for client in crowd + feeds + [operator]:
            client.close()


def main():
    _, most_files = resource.getrlimit(resource.RLIMIT_NOFILE)
    if most_files < FILES_NEEDED:
        Path(os.environ["SKIP_FILE"]).write_text(f"ulimit -Hn is under {FILES_NEEDED}")
        return
    resource.setrlimit(resource.RLIMIT_NOFILE, (FILES_NEEDED, most_files))

    for days in [9, 88]:
        check_two_thousand_strangers(days)


main()
