#!/usr/bin/env python3
"""Repairs an office that missed a great many edits, and checks what it's told and then holds."""
import program

COUNT = 100_000
RETIRED = 60
SECONDS = 60  # A run takes a few at most, or minutes if each clause costs a pass over the library.

names = [f"clause-{number:06}" for number in range(RETIRED + COUNT)]
retired, missing = names[:RETIRED], names[RETIRED:]


def check(setup, steps):
    """Runs the setup and the steps, after which every office has to hold the same COUNT clauses.

    A step is a command and the lines of its report without padding, or None if any will do.
    """
    script = "\n".join(setup + [command for command, _ in steps] + ["show"])
    for faults in [[], ["--seed", "7", "--loss", "30", "--repeats", "30"]]:
        body, _summary = program.transcript(script, faults, SECONDS).split("\n\n")
        *blocks, shown = (block.splitlines() for block in body.split("\n> ")[len(setup):])
        assert len(blocks) == len(steps), faults
        for (command, report), block in zip(steps, blocks):
            lines = [" ".join(line.split()) if line.startswith(" ") else line for line in block]
            assert report is None or lines == [command, *report], (command, faults)

        london, paris, tokyo = (line.split()[2:] for line in shown[1:])
        assert london == paris == tokyo and len(tokyo) == 2 * COUNT + 1, faults


def check_majority_repair():
    """Tokyo keeps some retired clauses, and lacks every live one."""
    setup = [f"add {name} Old." for name in retired] + ["repair", "down tokyo"]
    setup += [f"delete {name}" for name in retired] + [f"add {name} New." for name in missing]
    setup += ["up tokyo", "down london"]
    gap = 2 * RETIRED
    version = gap + COUNT
    report = [
        f"tokyo is behind v{version}: {COUNT} missing, 0 outdated, {RETIRED} retired",
        "tokyo majority",
        *(f"{name} retired entry v{1 + at} gap v{gap}" for at, name in enumerate(retired)),
        *(f"{name} missing gap v0 entry v{gap + 1 + at}" for at, name in enumerate(missing)),
        f"tokyo is repaired to v{version}",
    ]
    check(setup, [
        ("repair tokyo", report),
        ("compare tokyo", [f"tokyo is up to date at v{version}"]),
    ])


def check_peer_repair():
    """Tokyo lacks every clause. Then Paris is behind on just the last, which is looked at last."""
    setup = ["down tokyo"] + [f"add {name} New." for name in missing] + ["up tokyo", "down london"]
    paris_misses_an_edit = [
        "up london", "down paris", f"add {missing[-1]} Newer.", "up paris", "down london",
    ]
    check(setup, [
        ("repair tokyo from paris", ["tokyo now matches paris"]),
        ("repair tokyo from paris", ["tokyo already matches paris"]),
        *((command, None) for command in paris_misses_an_edit),
        ("repair tokyo from paris", ["tokyo has something newer than paris"]),
        ("repair paris from tokyo", ["paris now matches tokyo"]),
    ])


check_majority_repair()
check_peer_repair()
