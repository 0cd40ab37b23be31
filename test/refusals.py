#!/usr/bin/env python3
"""Checks that commands stay quick behind a half-done deletion that has passed many ghosts."""
import program

HALF = 50_000
SECONDS = 30  # A run takes about one, or minutes if each command goes through the deletion's polls.

names = [f"c{number:06}" for number in range(2 * HALF)]
stuck = names[HALF - 1]
start = [f"add {name} The client bears all losses." for name in names] + ["down tokyo"]
start += [f"delete {name}" for name in reversed(names[HALF:])]
start += ["read-only tokyo", "down london", f"delete {stuck}"]
title = f"v{3 * HALF + 1} (delete {stuck})"


def check(command, report):
    output = program.transcript("\n".join(start + [command] * HALF), seconds=SECONDS)
    assert output.count(f"> {command}\n{report}") == HALF, command


for command in ["delete c000000", "add fee Pay.", "compare", "repair", "repair tokyo from paris"]:
    check(command, f"refused: {title} is still in progress\n")

check("down london", f"{title} is in progress: paris confirmed a gap")
check("lookup c000000", "c000000 is live at v1")
