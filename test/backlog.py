#!/usr/bin/env python3
"""Checks that commands stay quick while a slow office has a long backlog of messages."""
import os
import subprocess

COUNT = 200_000
SECONDS = 30  # Each run takes about one, or minutes if each command goes through the backlog.


def check(commands):
    script = "slow tokyo\n" + "add m x\n" * COUNT + commands * COUNT + "up tokyo\nshow\n"
    run = subprocess.run(
        [os.environ["PROGRAM"]],
        input=script, capture_output=True, text=True, check=True, timeout=SECONDS,
    )
    assert f"  tokyo   up  (v0) m:v{COUNT} (v0)\n" in run.stdout, commands
    assert run.stdout.endswith(" 0 still held\n"), commands


check("down paris\nup paris\n")
