#!/usr/bin/env python3
"""Checks that commands stay quick while a slow office has a long backlog of messages."""
import program

COUNT = 200_000
SECONDS = 60  # A run takes a few at most, or minutes if each command goes through the backlog.


def check(commands):
    script = "slow tokyo\n" + "add m x\n" * COUNT + commands * COUNT + "up tokyo\n"
    output = program.transcript(script, seconds=SECONDS)
    assert output.count(" is complete: ") == script.count("add ") + script.count("delete ")
    assert output.endswith(" 0 still held\n"), commands


for link in ["down", "slow", "read-only"]:
    check(f"{link} paris\nup paris\n")

for command in ["slow tokyo", "add z x", "delete a", "lookup m", "list", "show", "repair"]:
    check(f"{command}\n")

check("repair paris from london\n")
check("repair paris from tokyo\n")
