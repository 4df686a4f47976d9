#!/usr/bin/env python3
"""Checks that the files and the output are still, byte for byte, those of the first version.

So a recording that any version made opens in any other. The digests were taken before tuning.
"""
import hashlib
import os
import subprocess

EXPECTED = {
    "blocks": "e879ee99423edf02",
    "catalog": "c208632cce8166df",
    "output": "f1426300000002f8",
}

# One channel for each width that a block can be packed in, and two whose blocks differ.
RANGES = {
    "u8": (0, 255),
    "i8": (-128, 127),
    "u16": (0, 65535),
    "i16": (-32768, 32767),
    "i24": (-(2**23), 2**23 - 1),
    "u32": (0, 2**32 - 1),
    "i32": (-(2**31), 2**31 - 1),
    "u64": (0, 2**63 - 1),
    "i64": (-(2**63), 2**63 - 1),
    "digit": (0, 9),
    "just_over": (-1, 128),
}

state = 1


def below(limit):
    global state
    state = (state * 6364136223846793005 + 1442695040888963407) % 2**128
    return (state >> 48) % limit


def overview(*arguments, input=None):
    return subprocess.run(
        [os.environ["PROGRAM"], *arguments], input=input, stdout=subprocess.PIPE, check=True
    ).stdout


def digest(data):
    return hashlib.sha256(data).hexdigest()[:16]


lines = ["\ufeff# A comment 1 2 3\n"] + [f"{name} 30000/7Hz\n" for name in RANGES]
for turn in range(24):
    for name, (low, high) in RANGES.items():
        count = [1, 23, 24, 255, 256, 1024, 5000, 60000][below(8)]
        samples = [str(low + below(high - low + 1)) for _ in range(count)]
        time = f" @{turn * 15}.{below(10)}" if turn % 4 == 0 else ""
        space = [" ", " ", " ", "\t", "  "][below(5)]
        ending = ["\n", "\n", "\r\n", " # 4 5 6\n"][below(4)]
        lines.append(f"{name}{time} {space.join(samples)}{ending}")

text = "".join(lines).encode()
with open("input", "wb") as file:
    file.write(text)

overview("import", "from_file", "input")
overview("import", "from_pipe", input=text)
for run in ["from_file", "from_pipe"]:
    output = overview("verify", run)
    for options in [
        "",
        "-n 2000",
        "-n 40000 -c i16 -c i64",
        "--from 59.5 --to 62 -n 1000",
        "--from 0.123456789 --to 0.2 -n 1500",
        "--to 9223372036.854775807 -n 7",
    ]:
        output += overview("outline", run, *options.split())

    found = {"output": digest(output)}
    for name in ["blocks", "catalog"]:
        with open(f"{run}/overview.{name}", "rb") as file:
            found[name] = digest(file.read())
    assert found == EXPECTED, (run, found)
