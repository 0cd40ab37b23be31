#!/usr/bin/env python3
"""Checks that ghosts take about as much memory between long wordings as between short ones."""
import os
import subprocess

names = [f"c{number:05}" for number in range(20_000)]


def peak_memory(script):
    with open("script", "w") as file:
        file.write("\n".join(script))
    process = subprocess.Popen([os.environ["PROGRAM"], "script"], stdout=subprocess.DEVNULL)
    _, status, usage = os.wait4(process.pid, 0)
    assert status == 0, script[-1]
    return usage.ru_maxrss


def check(outage, commands):
    rest = [f"add {name} x" for name in names] + [outage]
    rest += [f"delete {name}" for name in reversed(names)] + commands
    short, long = (
        peak_memory([f"add a {wording}", f"add z {wording}"] + rest)
        for wording in ["x", "x" * 10_000]
    )
    assert long < 1.2 * short, f"{outage}, {commands}: {long} against {short}"


for command in ["list", "compare", "repair", "delete b"]:
    check("down tokyo", ["up tokyo", "down london", command])
