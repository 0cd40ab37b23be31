#!/usr/bin/env python3
"""Runs a long script with outages through the built program, and checks each answer by a dict."""
import bisect
import random
import sys

import program

EDITS = int(sys.argv[1]) if len(sys.argv) > 1 else 20_000
OFFICES = ["a", "b", "c", "d", "e"]

rng = random.Random(1)
script = ["offices " + " ".join(OFFICES)]
expected = []
library = {}
live = [""]  # The live names in order, after "" for the start.
gap_above = {"": 0}  # The version of the gap above each of those.
unreachable = []


def any_name():
    return f"clause-{rng.randrange(EDITS // 2)}"


def live_below(name):
    return live[bisect.bisect_left(live, name) - 1]


def ask_for_listing():
    script.append("list")
    expected.append(f"{len(library):,} clauses: {' '.join(sorted(library))}")


def ask_for(name):
    script.append(f"lookup {name}")
    if name in library:
        version, wording = library[name]
        expected.append(f"{name} is live at v{version}: {wording}")
    else:
        expected.append(f"{name} is absent at v{gap_above[live_below(name)]}")


for version in range(1, EDITS + 1):
    # Two of the five offices are always in trouble, so every edit is missed by some.
    if version % 500 == 1:
        script += [f"up {office}" for office in unreachable]
        unreachable = rng.sample(OFFICES, 2)
        script += [f"{rng.choice(['down', 'slow', 'read-only'])} {office}" for office in unreachable]

    name = any_name()
    if rng.random() < 0.6:
        if name not in library:
            bisect.insort(live, name)
            gap_above[name] = gap_above[live_below(name)]
        library[name] = (version, f"wording {version}")
        script.append(f"add {name} wording {version}")
    else:
        if library.pop(name, None):
            live.remove(name)
        gap_above[live_below(name)] = version
        script.append(f"delete {name}")

    ask_for(any_name())
    if version % (EDITS // 4) == 0:
        ask_for_listing()

output = program.transcript("\n".join(script), ["--loss", "20", "--repeats", "20"])
lines = output.splitlines()
answers = [
    answer
    for command, answer in zip(lines, lines[1:])
    if command.startswith(("> lookup", "> list"))
]

assert output.count(" is complete: ") == EDITS
assert len(answers) == len(expected)
for answer, wanted in zip(answers, expected):
    assert answer == wanted, f"got {answer[:200]!r}, but expected {wanted[:200]!r}"
