#!/usr/bin/env python3
"""Checks the built program's warnings on real streams, some of which can't be written."""
import os
from subprocess import STDOUT

from program import run

TEXT = "goals: a\nknown: A\n"
LIST = "Goals already known: a\n"
WARNING = "reading-path: warning: taken as one idea: a (line 1), A (line 2)\n"


def outcome(text=TEXT, **streams):
    result = run(text, **streams)
    return result.returncode, result.stdout, result.stderr


reader, closed_pipe = os.pipe()
os.close(reader)
full_disk = os.open("/dev/full", os.O_WRONLY)

assert outcome(stderr=STDOUT) == (0, LIST + WARNING, None)
assert outcome(stderr=full_disk) == outcome(stderr=closed_pipe) == (0, LIST, None)
assert outcome(preexec_fn=lambda: os.close(2)) == (0, LIST, "")

assert outcome(stdout=closed_pipe) == (141, None, WARNING)
assert outcome("goals: a\nknown: a\n", stdout=closed_pipe) == (141, None, "")
code, _, errors = outcome(stdout=full_disk)
assert code == 3 and errors.startswith(WARNING + "reading-path: the output is incomplete")

# A warning is never cut short, however many spellings it has.
spellings = [f"{bits:016b}".replace("0", "x").replace("1", "X") for bits in range(1 << 16)]
places = ", ".join(f"{name} (line {line})" for line, name in enumerate(spellings, 1))
_, _, errors = outcome("".join(f"goals: {name}\n" for name in spellings))
assert errors == f"reading-path: warning: taken as one idea: {places}\n"

# Nor is the list of stray ideas, and each name is shown just as it would be in the list.
characters = [chr(code) for code in range(0x110000) if not 0xd800 <= code < 0xe000]
names = ", ".join(f"{ord(char)}{char}x" for char in characters[:0x3000] + characters[0x3000::50]
                  if char not in "\n,()[]{}")
_, listed, _ = outcome(f"goals: {names}\nknown: {names}")
shown = listed.removeprefix("Goals already known: ").removesuffix("\n").split(", ")
places = ", ".join(f"{name} (line 2)" for name in shown)
_, _, errors = outcome(f"goals: a\nknown: {names}")
assert errors == f"reading-path: warning: known, but named nowhere else: {places}\n"
