#!/usr/bin/env python3
"""Lists a million events with the built program, which is more than it keeps or ranks at once."""
import os
import random
import subprocess
from itertools import groupby

RATE, BELOW, ABOVE = 1000, -400, 500


def overview(*arguments, input=None):
    command = [os.environ["PROGRAM"], *map(str, arguments)]
    return subprocess.run(command, input=input, stdout=subprocess.PIPE, text=True, check=True).stdout


def excess(tick):
    return max(samples[tick] - ABOVE, BELOW - samples[tick])


def seconds(tick):
    return f"{tick // RATE}.{tick % RATE:03}"


def row(start, end, peak):
    times = f"{seconds(start):>8}  {seconds(end):>8}"
    mark = "  edge" if start == 0 or end == len(samples) else ""
    return f"{times}  {end - start:6}  {samples[peak]:4}  {seconds(peak):>8}{mark}"


def expect_listed(listed, *options):
    lines = overview("find", "run", "--below", BELOW, "--above", ABOVE, *options).splitlines()
    assert lines[0] == f"a at 1000 Hz: {len(events):,} events in 4,100,000 samples, 0 missing"
    assert lines[1] == "    from        to  beyond  peak        at"
    assert len(lines) == 2 + len(listed)
    for line, event in zip(lines[2:], listed):
        assert line == row(*event), (line, event)


samples = random.Random(1).choices(range(-900, 901), k=4_100_000)
overview("import", "run", input=f"a {RATE}Hz {' '.join(map(str, samples))}\n")

events = []
for is_beyond, group in groupby(range(len(samples)), lambda tick: excess(tick) > 0):
    if is_beyond:
        ticks = list(group)
        events.append((ticks[0], ticks[-1] + 1, max(ticks, key=excess)))

assert len(events) > 1_000_000
expect_listed(events)
expect_listed(sorted(events, key=lambda event: -excess(event[2]))[:300_000], "--worst", 300_000)
