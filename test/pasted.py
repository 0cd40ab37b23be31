#!/usr/bin/env python3
"""Checks that a hidden mistake is found quickly, even at the end of a very large script."""
import os
import subprocess

COUNT = 1_000_000


def check(script, line_number, reason):
    run = subprocess.run(
        [os.environ["PROGRAM"]], input=script.encode(), capture_output=True, timeout=60
    )
    assert (run.returncode, run.stdout) == (1, b""), reason
    assert run.stderr.startswith(f"clauses: line {line_number}: ".encode()), run.stderr[:200]
    assert reason.encode() in run.stderr, run.stderr[:200]


check("add pr\u00e9avis x\r\n" * COUNT + "list\r", COUNT + 1, "U+000D")
check("delete " + "\u00e9" * COUNT + "\u200b", 1, "U+200B")

# Composing this name means sorting all of its accents.
check("delete e" + "\u0301\u0323" * COUNT, 1, "NFC")
