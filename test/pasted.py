#!/usr/bin/env python3
"""Checks that a hidden mistake is found quickly, even at the end of a very large script."""
import program

COUNT = 1_000_000


def check(script, line_number, reason):
    complaint = program.complaint(script)
    assert complaint.startswith(f"clauses: line {line_number}: "), complaint[:200]
    assert reason in complaint, complaint[:200]


check("add pr\u00e9avis x\r\n" * COUNT + "list\r", COUNT + 1, "U+000D")
check("delete " + "\u00e9" * COUNT + "\u200b", 1, "U+200B")

# Composing this name means sorting all of its accents.
check("delete e" + "\u0301\u0323" * COUNT, 1, "NFC")
