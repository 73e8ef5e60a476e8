#!/usr/bin/env python3
"""Runs the built broker with many subscribers, at its largest sizes, and through a kill.

SUBSCRIBERS may say how many meters connect.
"""
import os
import time
from contextlib import contextmanager
from pathlib import Path

from harness import DAY, Client, broker, ordinary_table, send_longest_statements, span, table

SUBSCRIBERS = int(os.environ.get("SUBSCRIBERS", 500))
FOLDER = "store"


@contextmanager
def timed(what):
    start = time.monotonic()
    yield
    print(f"{what}: {time.monotonic() - start:.2f} s", flush=True)


def subscribe_many(operator, supplier):
    supplier.run(ordinary_table("town"))
    with timed(f"placing {SUBSCRIBERS} meters"):
        supplier.run(*(f"METER m{n} town" for n in range(SUBSCRIBERS)))
    meters = []
    for n in range(SUBSCRIBERS):
        meters.append(Client())
        meters[n].send(f"SUBSCRIBE m{n} 30")
        assert meters[n].listing("OK") == []

    added = [f"ADD {span(day * DAY + 360, day * DAY + 510)}" for day in range(7)]
    with timed(f"a week's cuts to {SUBSCRIBERS} subscribers"):
        operator.run(f"ANNOUNCE {span(0, 7 * DAY)} 1")
        for meter in meters:
            assert meter.listing("UPDATE") == added
    return meters


def fill_quotas(operator, supplier):
    """Returns the outages of the meter "comb", which is off for 20 minutes of each half hour."""
    starts = [f"{half // 2:02}:{half % 2 * 30:02}" for half in range(48)]
    ends = [f"{half // 2:02}:{half % 2 * 30 + 20:02}" for half in range(48)]
    supplier.run(table("comb", [f"{start}-{end}/10" for start, end in zip(starts, ends)]))
    supplier.run("METER comb comb")

    # With this table, every slot overlaps every period, which is the most work.
    supplier.run(table("dark", ["00:00-24:00/10"] * 48), "METER dark dark")

    with timed("2,000 announcements and 4,000 exemptions"):
        operator.run(f"ANNOUNCE {span(0, 88 * DAY)} 16")
        operator.run(*(f"ANNOUNCE {span(at * 60, at * 60 + 60)} 10" for at in range(1999)))
        for name in ["comb", "dark"]:
            for kind, offset in [("area", 0), ("meter", 30)]:
                minutes = (at * 60 + offset for at in range(1000))
                supplier.run(*(f"EXEMPT {kind} {name} {span(at, at + 5)}" for at in minutes))
    return [span(at * 30 + (5 if at < 2000 else 0), at * 30 + 20) for at in range(88 * 48)]


def check_preview(operator, supplier, outages):
    """Previews a cancellation of everything, for the two busiest areas and 1,000 ordinary ones."""
    slots = [f"{hour:02}:00-{hour + 2:02}:00/10" for hour in range(0, 24, 4)]
    supplier.run(*(table(f"z{n:03}", slots) for n in range(1000)))
    with timed("a preview for 1,000 areas"):
        operator.send(f"PREVIEW ANNOUNCE {span(0, 88 * DAY)} 0")
        assert operator.listing("OK") == [
            f"comb 0 {len(outages) * 20 - 1000 * 5}",
            f"dark 0 {88 * DAY - 1000 * 5}",
            f"town 0 {88 * 450}",
            *(f"z{n:03} 0 {88 * 720}" for n in range(1000)),
        ]


def check_margins():
    """The widest margin joins all of the outages of "comb", and a narrow one joins none."""
    apart = [span(at * 30 + (1 if at < 2000 else -4), at * 30 + 24) for at in range(88 * 48)]
    for margin, outages in [(4, apart), (60, [span(-55, 88 * DAY + 50)])]:
        meter = Client()
        with timed(f"the most outages, with a margin of {margin}"):
            meter.send(f"SUBSCRIBE comb 30 {margin}")
            assert meter.listing("OK") == outages
        meter.close()


def check_data_is_private():
    """That goes for the files that it has made since it started, too."""
    paths = [Path(FOLDER), *Path(FOLDER).iterdir()]
    assert len(paths) > 1 and all(path.stat().st_mode & 0o077 == 0 for path in paths), paths


def main():
    with broker(FOLDER):
        operator, supplier = Client("operator"), Client("supplier")
        for meter in subscribe_many(operator, supplier):
            meter.close()
        outages = fill_quotas(operator, supplier)
        with timed("100 of the longest statements"):
            send_longest_statements(operator, hours=1999)  # They change no outage.
        check_preview(operator, supplier, outages)

    with broker(FOLDER) as process:  # The first one was killed.
        comb, dark = Client(), Client()
        with timed("the most outages"):
            comb.send("SUBSCRIBE comb 30")
            assert comb.listing("OK") == outages
        with timed("the most work for one meter"):
            dark.send("SUBSCRIBE dark 30")
            assert len(dark.listing("OK")) == 2000
        check_margins()

        operator = Client("operator")
        operator.send("STATEMENTS")
        assert [line.split()[0] for line in operator.listing("OK")] == [f"{n:064}" for n in range(100)]
        operator.run(f"STATEMENT calm {span(0, 88 * DAY)} 0")
        assert comb.listing("UPDATE") == [f"REMOVE {outage}" for outage in outages]
        with timed("a withdrawal after the longest history"):
            operator.run("WITHDRAW calm")
            assert comb.listing("UPDATE") == [f"ADD {outage}" for outage in outages]

        operator.run(f"ANNOUNCE {span(0, 88 * DAY)} 0")
        assert comb.listing("UPDATE") == [f"REMOVE {outage}" for outage in outages]

        process.terminate()
        assert comb.line() == "BYE shutdown"
        assert process.wait(10) == 0

    check_data_is_private()


if __name__ == "__main__":
    main()
