#!/usr/bin/env python3
"""Checks that ghosts take about as much memory between long wordings as between short ones."""
import program

names = [f"c{number:05}" for number in range(20_000)]


def check(outage, commands, faults=()):
    rest = [f"add {name} x" for name in names] + ["repair", outage]
    rest += [f"delete {name}" for name in reversed(names)] + commands
    short, long = (
        program.peak_memory("\n".join([f"add a {wording}", f"add z {wording}"] + rest), faults)
        for wording in ["x", "x" * 10_000]
    )
    assert long < 1.2 * short, f"{outage}, {commands}, {faults}: {long} against {short}"


# A slow link holds every deletion's write, each of which has the two neighbors.
check("slow tokyo", [])

for command in ["list", "compare", "repair", "delete b", "delete y", "repair tokyo from paris"]:
    check("down tokyo", ["up tokyo", "down london", command])

    # Here a deletion is left half done, and a repair isn't taken.
    check("read-only tokyo", ["down london", command], ["--loss", "30", "--repeats", "30"])
