#!/usr/bin/env python3
"""Fills the built broker's connections, and checks who is still let in."""
import random
import resource
from collections import Counter

from harness import DAY, TOKENS, Client, broker, span, table

FEW_FILES = 256  # A broker with this many file descriptors has room for 160 connections.

# What each member of a crowd sends, for each way that a client other than working staff can stay.
WAYS_TO_STAY = [
    [],
    ["SUBSCRIBE m 30"],
    [f"LOGIN supplier {TOKENS['supplier']}", "SUBSCRIBE m 30"],
    ["SUBSCRIBE m 0"],
    ["PING"],
    ["STAGES"],
    ["OUTAGES nobody"],
    ["RETIRE m"],
    ["LOGIN"],
]

# The line that gives a connection each role.
ENTRANCES = {
    "operator": f"LOGIN operator {TOKENS['operator']}",
    "supplier": f"LOGIN supplier {TOKENS['supplier']}",
    "meter": "SUBSCRIBE m 30",
    "stranger": "PING",
}


def limit_files():
    resource.setrlimit(resource.RLIMIT_NOFILE, (FEW_FILES, FEW_FILES))


def small_broker():
    return broker("store", limit_files)


def add_meter():
    """The other checks all use this meter. It's saved, so it outlasts each one's broker."""
    with small_broker():
        Client("supplier").run(table("town", ["06:00-08:30/1"]), "METER m town")


def gather_crowd(lines):
    """Tries more clients than can fit, and returns those that are let in after sending `lines`."""
    crowd = []
    for _ in range(FEW_FILES):
        client = Client()
        client.send(*lines)
        if any(client.line() == "BYE full" for _ in lines):
            client.close()
        else:
            crowd.append(client)
    return crowd


def check_staff_get_past_a_crowd(lines):
    """However the broker has been filled, staff can still get in and cancel a cut."""
    with small_broker():
        operator = Client("operator")
        operator.run(f"ANNOUNCE {span(0, DAY)} 1")
        operator.close()

        meter = Client()
        meter.send("SUBSCRIBE m 30")
        assert meter.listing("OK") == [span(360, 510)]

        crowd = gather_crowd(lines)
        operator, supplier = Client("operator"), Client("supplier")
        operator.run(f"ANNOUNCE {span(0, DAY)} 0")
        assert meter.listing("UPDATE") == [f"REMOVE {span(360, 510)}"]
        for client in crowd:
            client.close()


def check_seats():
    """Meters get all but 16 of the connections that staff can, and give them back as they go."""
    with small_broker():
        staff = gather_crowd([f"LOGIN operator {TOKENS['operator']}"])
        for client in staff:
            client.leave()
        for _ in range(2):
            meters = gather_crowd(["PING", "SUBSCRIBE m 30"])
            assert len(meters) == len(staff) - 16, (len(meters), len(staff))
            for meter in meters:
                meter.leave()


def is_let_in(client, role):
    """Signs the client in or subscribes it. If it gets BYE full, it leaves."""
    client.send(ENTRANCES[role])
    reply = client.line()
    assert reply in ["OK", "OK 0", "PONG", "BYE full"], reply
    if reply == "BYE full":
        client.leave()
    return reply != "BYE full"


def check_room_for_operators(arrivals):
    """Each arrival is a role, how many clients come with it, and how many of them are let in."""
    with small_broker():
        clients = []
        for role, count, admitted in arrivals:
            for n in range(count):
                clients.append(Client())
                assert is_let_in(clients[-1], role) == (n < admitted), (role, n)
        for client in clients:
            client.close()


def has_room(role, others):
    """Of 160 connections, 16 are kept for staff, and 8 of those for operators."""
    if len(others) == 160:
        return False
    if role != "operator" and sum(other != "operator" for other in others) == 152:
        return False
    return role in TOKENS or sum(other not in TOKENS for other in others) < 144


def check_any_order(seed):
    """Clients come, change roles and go at random, and each is let in just when it has room."""
    rng = random.Random(seed)
    weights = [rng.choice([1, 3]), rng.choice([1, 2, 30]), 25, 8]
    with small_broker():
        roles = {}
        for _ in range(600):
            [role] = rng.choices(list(ENTRANCES), weights)
            client = rng.choice(list(roles)) if roles and rng.random() < 0.3 else Client()
            if client in roles:
                earlier = roles.pop(client)
                if earlier == "meter" or role == "stranger":
                    client.leave()
                    continue
                role = rng.choice(["operator", "supplier", "meter"])
            expected = has_room(role, roles.values())
            assert is_let_in(client, role) == expected, (seed, role, Counter(roles.values()))
            if expected:
                roles[client] = role
        for client in roles:
            client.close()


def main():
    add_meter()
    for lines in WAYS_TO_STAY:
        print(f"a crowd that sends {lines}", flush=True)
        check_staff_get_past_a_crowd(lines)
    check_seats()
    check_room_for_operators([("supplier", 16, 16), ("meter", 137, 136), ("operator", 8, 8)])
    check_room_for_operators([("meter", 145, 144), ("supplier", 9, 8), ("operator", 8, 8)])
    for seed in range(8):
        check_any_order(seed)


if __name__ == "__main__":
    main()
