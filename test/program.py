"""Runs the built program for the scripts in this folder, and reads the list that it prints."""
import os
import re
import subprocess
import time
from collections import namedtuple

# A step has the position of its section in the catalog, or else the idea that it looks up.
Step = namedtuple("Step", "section look_up")


def run(text, *options, file="-", name=None, timeout=300, **streams):
    """Gives it the text on standard input. A run that has a name prints how long it took."""
    streams = {"stdout": subprocess.PIPE, "stderr": subprocess.PIPE, **streams}
    start = time.monotonic()
    result = subprocess.run([os.environ["PROGRAM"], file, *options], input=text, encoding="utf-8",
                            timeout=timeout, **streams)
    if name:
        print(f"{name}: {text.count('section:')} sections in {time.monotonic() - start:.1f} s")
    return result


def list_for(text, *options, **settings):
    """Returns the output of a run that has to reach every goal."""
    result = run(text, *options, **settings)
    assert result.returncode == 0, f"it exited with {result.returncode}: {result.stderr}"
    return result.stdout


def number_in(output, pattern):
    return int(re.search(pattern, output, re.MULTILINE)[1].replace(",", ""))


def cost_of(output):
    return number_in(output, r"^Cost: ([\d,]+) ")


def is_settled(output):
    return "\nNo list costs less.\n" in output


def floor_of(output):
    """The cost that no list can beat, which only a list that isn't settled has."""
    return number_in(output, r"None costs less than ([\d,]+)\. ")


def steps_of(output):
    """A step that's split over several weeks comes once."""
    lines = re.findall(r"^ +(\d+)\. (?:Book \d+: (\d+)|Look up: idea (\d+)) ", output, re.MULTILINE)
    return [Step(int(at), None) if at else Step(None, int(idea))
            for _, at, idea in dict.fromkeys(lines)]
