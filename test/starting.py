#!/usr/bin/env python3
"""Checks the exit code and the message of a built broker that can't start."""
import subprocess
from pathlib import Path

from harness import SETTINGS, broker, command_line

FOLDER = "store"


def refusal(folder, settings, code):
    """Returns the standard error of a broker that has to exit with that code."""
    run = subprocess.run(command_line(folder), env=settings, capture_output=True, timeout=60)
    assert run.returncode == code, run
    return run.stderr


def check_second_broker():
    """It can't start on the first one's port or folder, or without tokens."""
    refusal("other", SETTINGS, code=1)
    refusal(FOLDER, SETTINGS, code=3)
    refusal("other", {}, code=2)


def check_short_token():
    """The broker stops before it makes its folder or tries its port, which is taken."""
    message = refusal("unmade", SETTINGS | {"OPERATOR_TOKENS": "olga:4821"}, code=2)
    assert not Path("unmade").exists()
    assert b"OPERATOR_TOKENS" in message and b"16" in message, message
    assert b"4821" not in message and b"olga" not in message, message


def check_missing_data():
    """With DATA_THERE=1, a folder that's missing isn't taken for one with no load shedding."""
    message = refusal("lost", SETTINGS | {"DATA_THERE": "1"}, code=2)
    assert not Path("lost").exists()
    assert b"DATA_THERE" in message, message


def main():
    with broker(FOLDER):
        check_second_broker()
        check_short_token()
    check_missing_data()


if __name__ == "__main__":
    main()
