#!/usr/bin/env python3
"""Repairs an office that missed a great many edits, and checks what it's told and then holds."""
import os
import subprocess

COUNT = 100_000
RETIRED = 60
SECONDS = 60  # A run takes a few at most, or minutes if each clause costs a pass over the library.

names = [f"clause-{number:06}" for number in range(RETIRED + COUNT)]
retired, missing = names[:RETIRED], names[RETIRED:]
script = [f"add {name} Old." for name in retired] + ["repair", "down tokyo"]
script += [f"delete {name}" for name in retired] + [f"add {name} New." for name in missing]
script += ["up tokyo", "down london", "repair tokyo", "compare tokyo", "show"]
version = 2 * RETIRED + COUNT

rows = [f"{name} retired entry v{1 + at} gap v{2 * RETIRED}" for at, name in enumerate(retired)]
rows += [f"{name} missing gap v0 entry v{2 * RETIRED + 1 + at}" for at, name in enumerate(missing)]
expected = [
    f"tokyo is behind v{version}: {COUNT} missing, 0 outdated, {RETIRED} retired",
    "tokyo majority",
    *rows,
    f"tokyo is repaired to v{version}",
    "> compare tokyo",
    f"tokyo is up to date at v{version}",
]

for faults in [[], ["--seed", "7", "--loss", "30", "--repeats", "30"]]:
    run = subprocess.run(
        [os.environ["PROGRAM"], *faults],
        input="\n".join(script), capture_output=True, text=True, check=True, timeout=SECONDS,
    )
    report, shown = run.stdout.split("> repair tokyo\n")[1].split("> show\n")
    assert [" ".join(line.split()) for line in report.splitlines()] == expected, faults

    london, paris, tokyo = (line.split()[2:] for line in shown.splitlines()[:3])
    assert london == paris == tokyo, faults

# Tokyo lacks every clause. Then Paris lacks just the last, which is found at the end of the copy.
script = ["down tokyo"] + [f"add {name} New." for name in missing]
script += ["up tokyo", "down london", "repair tokyo from paris", "repair tokyo from paris"]
script += ["up london", "down paris", f"add {missing[-1]} Newer.", "up paris", "down london"]
script += ["repair tokyo from paris", "repair paris from tokyo", "show"]

for faults in [[], ["--seed", "7", "--loss", "30", "--repeats", "30"]]:
    lines = subprocess.run(
        [os.environ["PROGRAM"], *faults],
        input="\n".join(script), capture_output=True, text=True, check=True, timeout=SECONDS,
    ).stdout.splitlines()
    assert [report for line, report in zip(lines, lines[1:]) if line.startswith("> repair")] == [
        "tokyo now matches paris",
        "tokyo already matches paris",
        "tokyo has something newer than paris",
        "paris now matches tokyo",
    ], faults

    london, paris, tokyo = (line.split()[2:] for line in lines[-5:-2])
    assert london == paris == tokyo and len(tokyo) == 2 * COUNT + 1, faults
