#!/usr/bin/env python3
"""Times the load in README.md's table of speeds: PROGRAM=./overview slow/load.py

The load is an hour of five channels, with a pause of 30 s in every 20 minutes. It imports the first
half, appends the rest a minute at a time, verifies it, and zooms in through 100 outlines.

It needs 2 GB in the temporary folder, and prints the median of five runs of each stage.
"""
import os
import random
import shutil
import subprocess
import tempfile
import time
from statistics import median

PROGRAM = os.path.abspath(os.environ["PROGRAM"])
RATES = {"x": 25600, "y": 25600, "z": 25600, "pressure": 1000, "temperature": 1}


def write_input(path, seconds):
    with open(path, "w") as file:
        for second in seconds:
            if second % 1200 >= 1170:
                continue
            for name, rate in RATES.items():
                first = rng.randrange(len(noise) - rate)
                header = f"{name} {rate}Hz" if second == 0 else name
                file.write(f"{header} @{second} {' '.join(noise[first : first + rate])}\n")


def outline(step):
    width = 3600 * (0.1 / 3600) ** (step / 99)
    start = (3600 - width) * 0.437
    return ["outline", "run", "--from", f"{start:.6f}", "--to", f"{start + width:.6f}", "-n", "2000"]


def milliseconds(commands):
    start = time.perf_counter()
    for command in commands:
        subprocess.run([PROGRAM, *command], stdout=subprocess.DEVNULL, check=True)
    return 1000 * (time.perf_counter() - start)


rng = random.Random(1)
noise = [str(round(rng.gauss(0, 3000))) for _ in range(1_000_000)]
stages = {
    "import": [["import", "run", "half"]],
    "appends": [["append", "run", f"minute{minute}"] for minute in range(30, 60)],
    "verify": [["verify", "run"]],
    "outlines": [outline(step) for step in range(100)],
}

with tempfile.TemporaryDirectory() as folder:
    os.chdir(folder)
    write_input("half", range(1800))
    for minute in range(30, 60):
        write_input(f"minute{minute}", range(60 * minute, 60 * minute + 60))

    times = {stage: [] for stage in stages}
    for _ in range(5):
        shutil.rmtree("run", ignore_errors=True)
        os.sync()
        for stage, commands in stages.items():
            times[stage].append(milliseconds(commands))

for stage, runs in times.items():
    print(f"{stage:9}{median(runs):7.0f} ms")
print(f"{'total':9}{sum(map(median, times.values())):7.0f} ms")
