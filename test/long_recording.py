#!/usr/bin/env python3
"""Records two hours on three channels with the built program, and hunts down one spike."""
import filecmp
import os
import random
import subprocess
from array import array
from fractions import Fraction
from math import ceil

RATES = {"vibration": 2560, "pressure": 100, "temperature": 1}
SECONDS = 7200
PAUSE = range(3000, 3900)
SPIKE_TICK, SPIKE = 5432 * 2560 + 64, 31000


def overview(*arguments, input=None, exit_code=0):
    done = subprocess.run(
        [os.environ["PROGRAM"], *arguments], input=input, capture_output=True, text=True
    )
    assert done.returncode == exit_code, (arguments, done.returncode, done.stderr)
    return done.stdout


def outline(name, *options):
    return [row.split() for row in overview("outline", "whole", "-c", name, *options).splitlines()[2:]]


def expect_exact(name, rows):
    rate = RATES[name]
    for row in rows:
        start, end = (ceil(Fraction(time) * rate) for time in row[:2])
        before_pause = samples[name][start : min(end, PAUSE.start * rate)]
        found = before_pause + samples[name][max(start, PAUSE.stop * rate) : end]
        summary = [min(found), max(found), sum(found)] if found else ["-"] * 3
        expected = [len(found), end - start - len(found), *summary]
        assert row[2:7] == [str(cell) for cell in expected], (name, row, expected)


rng = random.Random(1)
noise = array("h", (rng.randint(-900, 900) for _ in range(100_003)))
samples = {name: (noise * 200)[: rate * SECONDS] for name, rate in RATES.items()}
samples["vibration"][SPIKE_TICK] = SPIKE

lines = [f"{name} {rate}Hz\n" for name, rate in RATES.items()]
for second in range(SECONDS):
    if second in PAUSE:
        continue
    time = f"@{second} " if second == PAUSE.stop else ""
    for name, rate in RATES.items():
        values = samples[name][second * rate : (second + 1) * rate]
        lines.append(f"{name} {time}{' '.join(map(str, values))}\n")

# Batches give the same files as one import, and a refused one leaves no trace.
overview("import", "whole", input="".join(lines))
overview("import", "parts", input="".join(lines[:1000]))
for at in range(1000, len(lines), 4001):
    overview("append", "parts", input="".join(lines[at : at + 4001]))
overview("append", "parts", input="vibration" + " 900" * 2_000_000 + "\noops\n", exit_code=1)
for file in ["overview.catalog", "overview.blocks"]:
    assert filecmp.cmp(f"whole/{file}", f"parts/{file}", shallow=False), file

for name in RATES:
    rows = outline(name, "-n", "997")
    assert len(rows) == 997 and rows[0][0] == "0.000000000" and rows[-1][1] == "7200.000000000"
    expect_exact(name, rows)

# Zooming in on the highest column leads to the spike.
rows = outline("vibration")
while (peak := max((r for r in rows if r[2] != "0"), key=lambda r: int(r[5])))[2] != "1":
    rows = outline("vibration", "--from", peak[0], "--to", peak[1])
    expect_exact("vibration", rows)
assert int(peak[5]) == SPIKE and ceil(Fraction(peak[0]) * 2560) == SPIKE_TICK, peak

# A search goes straight to it, and counts the pause.
def find(*options):
    return overview("find", "whole", "-c", "vibration", *options)


assert find("--above", "900", "--below", "-900") == (
    "vibration at 2560 Hz: 1 event in 16,128,000 samples, 2,304,000 missing\n"
    "          from              to  beyond   peak              at\n"
    "5432.025000000  5432.025390625       1  31000  5432.025000000\n"
)

# A search doesn't wait for an append, and doesn't see it until it's complete.
running = subprocess.Popen([os.environ["PROGRAM"], "append", "parts"], stdin=subprocess.PIPE)
try:
    running.stdin.write(b"vibration" + b" 999" * 2_000_000 + b"\n")
    running.stdin.flush()
    assert overview("find", "parts", "-c", "vibration", "--above", "900") == find("--above", "900")
finally:
    running.kill()
    running.wait()

# An outline that reads little doesn't meet one damaged byte, but verify does.
assert overview("verify", "whole").count("is intact") == 3
intact = outline("vibration")
with open("whole/overview.blocks", "r+b") as blocks:
    blocks.seek(100)
    byte = blocks.read(1)[0]
    blocks.seek(100)
    blocks.write(bytes([byte ^ 1]))
assert outline("vibration") == intact
assert ": 1 event in" in find("--above", "900")
assert overview("find", "whole", "--above", "0", exit_code=3) == ""
assert "vibration is damaged in layer 1, from 0 to 0.4 s" in overview("verify", "whole", exit_code=3)

# A report that can't be written has the exit code of any other file that can't be.
for command in ["outline", "find --above 0", "verify"]:
    with open("/dev/full", "w") as full:
        done = subprocess.run(
            [os.environ["PROGRAM"], *command.split(), "parts"], stdout=full, stderr=subprocess.PIPE
        )
    assert done.returncode == 2, (command, done.returncode, done.stderr)

# A long file that's cut off adds nothing, though the cores have written most of it by then.
with open("cut", "w") as file:
    file.write("".join(lines)[:-2])
overview("import", "again", "cut", exit_code=1)
overview("verify", "again", exit_code=1)

# An import is no recording while it runs or once it's killed, and can be tried again.
running = subprocess.Popen([os.environ["PROGRAM"], "import", "again"], stdin=subprocess.PIPE)
try:
    running.stdin.write("".join(lines[:3000]).encode())
    running.stdin.flush()
    overview("verify", "again", exit_code=1)
finally:
    running.kill()
    running.wait()
overview("verify", "again", exit_code=1)
overview("import", "again", input="".join(lines))

# No command touches a recording whose catalog is mislaid.
os.rename("again/overview.catalog", "mislaid")
for command in ["import", "append", "outline", "verify"]:
    overview(command, "again", input="v oops\n", exit_code=3)
assert os.listdir("again") == ["overview.blocks"]
os.rename("mislaid", "again/overview.catalog")
assert overview("verify", "again") == overview("verify", "parts")

# A replacement that's under way, killed or refused leaves the recording as it was.
before = overview("verify", "again")
with open("again/notes.txt", "w") as file:
    file.write("the mount was loose\n")
running = subprocess.Popen([os.environ["PROGRAM"], "import", "again", "--replace"], stdin=subprocess.PIPE)
try:
    running.stdin.write("".join(lines[:3000]).encode())
    running.stdin.flush()
    assert overview("verify", "again") == before
finally:
    running.kill()
    running.wait()
assert overview("verify", "again") == before
overview("import", "again", "cut", "--replace", exit_code=1)
assert overview("verify", "again") == before

# One that succeeds leaves the files of a first import, and the notes.
with open("fixed", "w") as file:
    file.write("".join(lines[:6000]).replace("2560Hz", "25600Hz"))
overview("import", "first", "fixed")
for run in ["again", "whole"]:  # The second is damaged.
    assert overview("import", "--replace", run, "fixed") == ""
    for file in ["overview.catalog", "overview.blocks"]:
        assert filecmp.cmp(f"first/{file}", f"{run}/{file}", shallow=False), (run, file)
assert sorted(os.listdir("again")) == ["notes.txt", "overview.blocks", "overview.catalog"]
