#!/usr/bin/env python3
"""Runs the built broker with many subscribers, at its largest sizes, through a kill, and full.

PROGRAM is the program, PORT is a free port, and SUBSCRIBERS may say how many meters connect.
"""
import os
import random
import resource
import subprocess
import time
from collections import Counter
from contextlib import contextmanager
from pathlib import Path

from harness import (
    DAY, SETTINGS, TOKENS, Client, broker, command_line, ordinary_table, send_longest_statements,
    span, table,
)

SUBSCRIBERS = int(os.environ.get("SUBSCRIBERS", 500))
FOLDER = "store"
FEW_FILES = 256  # A broker with this many file descriptors has room for 160 connections.

# What each member of a crowd sends, for each way that a client other than working staff can stay.
CROWDS = [
    [],
    ["SUBSCRIBE m 30"],
    [f"LOGIN supplier {TOKENS['supplier']}", "SUBSCRIBE m 30"],
    ["SUBSCRIBE m 0"],
    ["PING"],
    ["STAGES"],
    ["OUTAGES nobody"],
    ["RETIRE m"],
    ["LOGIN"],
]

# The line that gives a connection each role.
ENTRANCES = {
    "operator": f"LOGIN operator {TOKENS['operator']}",
    "supplier": f"LOGIN supplier {TOKENS['supplier']}",
    "meter": "SUBSCRIBE m 30",
    "stranger": "PING",
}


@contextmanager
def timed(what):
    start = time.monotonic()
    yield
    print(f"{what}: {time.monotonic() - start:.2f} s", flush=True)


def subscribe_many(operator, supplier):
    supplier.run(ordinary_table("town"))
    with timed(f"placing {SUBSCRIBERS} meters"):
        supplier.run(*(f"METER m{n} town" for n in range(SUBSCRIBERS)))
    meters = []
    for n in range(SUBSCRIBERS):
        meters.append(Client())
        meters[n].send(f"SUBSCRIBE m{n} 30")
        assert meters[n].listing("OK") == []

    added = [f"ADD {span(day * DAY + 360, day * DAY + 510)}" for day in range(7)]
    with timed(f"a week's cuts to {SUBSCRIBERS} subscribers"):
        operator.run(f"ANNOUNCE {span(0, 7 * DAY)} 1")
        for meter in meters:
            assert meter.listing("UPDATE") == added
    return meters


def fill_quotas(operator, supplier):
    """Returns the outages of the meter "comb", which is off for 20 minutes of each half hour."""
    starts = [f"{half // 2:02}:{half % 2 * 30:02}" for half in range(48)]
    ends = [f"{half // 2:02}:{half % 2 * 30 + 20:02}" for half in range(48)]
    supplier.run(table("comb", [f"{start}-{end}/10" for start, end in zip(starts, ends)]))
    supplier.run("METER comb comb")

    # With this table, every slot overlaps every period, which is the most work.
    supplier.run(table("dark", ["00:00-24:00/10"] * 48), "METER dark dark")

    with timed("2,000 announcements and 4,000 exemptions"):
        operator.run(f"ANNOUNCE {span(0, 88 * DAY)} 16")
        operator.run(*(f"ANNOUNCE {span(at * 60, at * 60 + 60)} 10" for at in range(1999)))
        for name in ["comb", "dark"]:
            for kind, offset in [("area", 0), ("meter", 30)]:
                minutes = (at * 60 + offset for at in range(1000))
                supplier.run(*(f"EXEMPT {kind} {name} {span(at, at + 5)}" for at in minutes))
    return [span(at * 30 + (5 if at < 2000 else 0), at * 30 + 20) for at in range(88 * 48)]


def check_preview(operator, supplier, outages):
    """Previews a cancellation of everything, for the two busiest areas and 1,000 ordinary ones."""
    slots = [f"{hour:02}:00-{hour + 2:02}:00/10" for hour in range(0, 24, 4)]
    supplier.run(*(table(f"z{n:03}", slots) for n in range(1000)))
    with timed("a preview for 1,000 areas"):
        operator.send(f"PREVIEW ANNOUNCE {span(0, 88 * DAY)} 0")
        assert operator.listing("OK") == [
            f"comb 0 {len(outages) * 20 - 1000 * 5}",
            f"dark 0 {88 * DAY - 1000 * 5}",
            f"town 0 {88 * 450}",
            *(f"z{n:03} 0 {88 * 720}" for n in range(1000)),
        ]


def check_margins():
    """The widest margin joins all of the outages of "comb", and a narrow one joins none."""
    apart = [span(at * 30 + (1 if at < 2000 else -4), at * 30 + 24) for at in range(88 * 48)]
    for margin, outages in [(4, apart), (60, [span(-55, 88 * DAY + 50)])]:
        meter = Client()
        with timed(f"the most outages, with a margin of {margin}"):
            meter.send(f"SUBSCRIBE comb 30 {margin}")
            assert meter.listing("OK") == outages
        meter.close()


def check_second_broker():
    """It can't start on the first one's port or folder, or without tokens."""
    for folder, settings, code in [("other", SETTINGS, 1), (FOLDER, SETTINGS, 3), ("other", {}, 2)]:
        run = subprocess.run(command_line(folder), env=settings, capture_output=True, timeout=60)
        assert run.returncode == code, run


def check_short_token():
    """The broker stops before it makes its folder or tries its port, which is taken."""
    settings = SETTINGS | {"OPERATOR_TOKENS": "olga:4821"}
    run = subprocess.run(command_line("unmade"), env=settings, capture_output=True, timeout=60)
    assert run.returncode == 2 and not Path("unmade").exists(), run
    assert b"OPERATOR_TOKENS" in run.stderr and b"16" in run.stderr, run
    assert b"4821" not in run.stderr and b"olga" not in run.stderr, run


def check_data_is_private():
    paths = [Path(FOLDER), *Path(FOLDER).iterdir()]
    assert len(paths) > 1 and all(path.stat().st_mode & 0o077 == 0 for path in paths), paths


def limit_files():
    resource.setrlimit(resource.RLIMIT_NOFILE, (FEW_FILES, FEW_FILES))


def gather_crowd(lines):
    """Tries more clients than can fit, and returns those that are let in after sending `lines`."""
    crowd = []
    for _ in range(FEW_FILES):
        client = Client()
        client.send(*lines)
        if any(client.line() == "BYE full" for _ in lines):
            client.close()
        else:
            crowd.append(client)
    return crowd


def check_staff_get_past_a_crowd(lines):
    """However the broker has been filled, staff can still get in and cancel a cut."""
    with broker("crowded", limit_files):
        operator, supplier = Client("operator"), Client("supplier")
        supplier.run(table("town", ["06:00-08:30/1"]), "METER m town")
        operator.run(f"ANNOUNCE {span(0, DAY)} 1")
        operator.close()
        supplier.close()

        meter = Client()
        meter.send("SUBSCRIBE m 30")
        assert meter.listing("OK") == [span(360, 510)]

        crowd = gather_crowd(lines)
        operator, supplier = Client("operator"), Client("supplier")
        operator.run(f"ANNOUNCE {span(0, DAY)} 0")
        assert meter.listing("UPDATE") == [f"REMOVE {span(360, 510)}"]
        for client in crowd:
            client.close()


def check_seats():
    """Meters get all but 16 of the connections that staff can, and give them back as they go."""
    with broker("crowded", limit_files):
        staff = gather_crowd([f"LOGIN operator {TOKENS['operator']}"])
        for client in staff:
            client.leave()
        for _ in range(2):
            meters = gather_crowd(["PING", "SUBSCRIBE m 30"])
            assert len(meters) == len(staff) - 16, (len(meters), len(staff))
            for meter in meters:
                meter.leave()


def is_let_in(client, role):
    """Signs the client in or subscribes it. If it gets BYE full, it leaves."""
    client.send(ENTRANCES[role])
    reply = client.line()
    assert reply in ["OK", "OK 0", "PONG", "BYE full"], reply
    if reply == "BYE full":
        client.leave()
    return reply != "BYE full"


def check_room_for_operators(arrivals):
    """Each arrival is a role, how many clients come with it, and how many of them are let in."""
    with broker("crowded", limit_files):
        clients = []
        for role, count, admitted in arrivals:
            for n in range(count):
                clients.append(Client())
                assert is_let_in(clients[-1], role) == (n < admitted), (role, n)
        for client in clients:
            client.close()


def has_room(role, others):
    """Of 160 connections, 16 are kept for staff, and 8 of those for operators."""
    if len(others) == 160:
        return False
    if role != "operator" and sum(other != "operator" for other in others) == 152:
        return False
    return role in TOKENS or sum(other not in TOKENS for other in others) < 144


def check_any_order(seed):
    """Clients come, change roles and go at random, and each is let in just when it has room."""
    rng = random.Random(seed)
    weights = [rng.choice([1, 3]), rng.choice([1, 2, 30]), 25, 8]
    with broker("crowded", limit_files):
        roles = {}
        for _ in range(600):
            [role] = rng.choices(list(ENTRANCES), weights)
            client = rng.choice(list(roles)) if roles and rng.random() < 0.3 else Client()
            if client in roles:
                earlier = roles.pop(client)
                if earlier == "meter" or role == "stranger":
                    client.leave()
                    continue
                role = rng.choice(["operator", "supplier", "meter"])
            expected = has_room(role, roles.values())
            assert is_let_in(client, role) == expected, (seed, role, Counter(roles.values()))
            if expected:
                roles[client] = role
        for client in roles:
            client.close()


def main():
    with broker(FOLDER):
        check_second_broker()
        check_short_token()
        operator, supplier = Client("operator"), Client("supplier")
        for meter in subscribe_many(operator, supplier):
            meter.close()
        outages = fill_quotas(operator, supplier)
        with timed("100 of the longest statements"):
            send_longest_statements(operator, hours=1999)  # They change no outage.
        check_preview(operator, supplier, outages)

    with broker(FOLDER) as process:  # The first one was killed.
        comb, dark = Client(), Client()
        with timed("the most outages"):
            comb.send("SUBSCRIBE comb 30")
            assert comb.listing("OK") == outages
        with timed("the most work for one meter"):
            dark.send("SUBSCRIBE dark 30")
            assert len(dark.listing("OK")) == 2000
        check_margins()

        operator = Client("operator")
        operator.send("STATEMENTS")
        assert [line.split()[0] for line in operator.listing("OK")] == [f"{n:064}" for n in range(100)]
        operator.run(f"STATEMENT calm {span(0, 88 * DAY)} 0")
        assert comb.listing("UPDATE") == [f"REMOVE {outage}" for outage in outages]
        with timed("a withdrawal after the longest history"):
            operator.run("WITHDRAW calm")
            assert comb.listing("UPDATE") == [f"ADD {outage}" for outage in outages]

        operator.run(f"ANNOUNCE {span(0, 88 * DAY)} 0")
        assert comb.listing("UPDATE") == [f"REMOVE {outage}" for outage in outages]

        process.terminate()
        assert comb.line() == "BYE shutdown"
        assert process.wait(10) == 0

    check_data_is_private()
    for lines in CROWDS:
        print(f"a crowd that sends {lines}", flush=True)
        check_staff_get_past_a_crowd(lines)
    check_seats()
    check_room_for_operators([("supplier", 16, 16), ("meter", 137, 136), ("operator", 8, 8)])
    check_room_for_operators([("meter", 145, 144), ("supplier", 9, 8), ("operator", 8, 8)])
    for seed in range(8):
        check_any_order(seed)


if __name__ == "__main__":
    main()
