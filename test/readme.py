#!/usr/bin/env python3
"""Runs README.md's example in bash, and expects it to print what its comments show."""
import os
import re
import subprocess
from pathlib import Path

from harness import PORT

README = Path(__file__).resolve().parent.parent / "README.md"

# The broker has been built already, has another port, and may be slow to start on a busy machine.
SUBSTITUTES = {
    "stet build\n": "",
    "tmp/main": '"$PROGRAM"',
    "sleep 1\n": "for _ in {1..600}; do (: </dev/tcp/127.0.0.1/7000) && break; sleep 0.1; done\n",
    "7000": str(PORT),
}


def without_update_times(lines):
    return [re.sub(r"^UPDATE \S+", "UPDATE NOW", line) for line in lines]


def main():
    example = "".join(re.findall(r"```bash\n(.*?)```", README.read_text(), re.DOTALL))
    for text, substitute in SUBSTITUTES.items():
        assert text in example, text
        example = example.replace(text, substitute)

    script = f"trap 'kill $!' EXIT\n{example}wait\necho $DAY $NEXT\n"
    settings = os.environ | {"TMPDIR": os.getcwd()}
    run = subprocess.run(
        ["bash", "-c", script], env=settings, capture_output=True, text=True, timeout=120
    )
    *printed, dates = run.stdout.splitlines()

    shown = "\n".join(re.findall(r"^# (.*)", example, re.MULTILINE))
    real_dates = dict(zip(["2027-01-08", "2027-01-09"], dates.split()))
    expected = re.sub("|".join(real_dates), lambda date: real_dates[date[0]], shown).splitlines()
    assert without_update_times(printed) == without_update_times(expected), run


if __name__ == "__main__":
    main()
