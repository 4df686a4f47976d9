#!/usr/bin/env python3
"""Moves and copies a recording's files with the real mv and cp, while the built program appends."""
import os
import signal
import subprocess
import time

PROGRAM = os.environ["PROGRAM"]


def ramp(first, last):
    return f"v 100Hz {' '.join(map(str, range(first, last + 1)))}\n".encode()


def overview(*arguments, input=b""):
    return subprocess.run([PROGRAM, *arguments], input=input, capture_output=True, check=True).stdout


def shell(command):
    subprocess.run(command, shell=True, check=True)


def expect_intact(folder, samples):
    assert f"intact: {samples:,} samples" in overview("verify", folder).decode(), folder


def start_append(folder, has_begun):
    append = subprocess.Popen([PROGRAM, "append", folder], stdin=subprocess.PIPE, stderr=subprocess.PIPE)
    deadline = time.monotonic() + 30
    while not has_begun():
        assert time.monotonic() < deadline and append.poll() is None
    return append


def start_waiting(folder):
    size = os.path.getsize(f"{folder}/overview.blocks")
    return start_append(folder, lambda: os.path.getsize(f"{folder}/overview.blocks") > size)


# An append whose files are moved fails, and one to their new folder has its turn afterwards.
for batch, exit_code in [(ramp(5001, 9000), 3), (b"v 1", 1)]:
    overview("import", "run", input=ramp(1, 5000))
    first = start_waiting("run")
    shell("rm -rf day1; mkdir day1; mv run/* day1/")
    second = subprocess.Popen([PROGRAM, "append", "day1"], stdin=subprocess.PIPE)
    second.stdin.write(ramp(20001, 24000))
    second.stdin.close()
    time.sleep(0.2)
    first.communicate(batch)
    assert (first.returncode, second.wait()) == (exit_code, 0)
    expect_intact("day1", 9000)

# One whose files are copied over fails, and leaves the copy whole.
overview("import", "other", input=ramp(10001, 30000))
for copy in ["cp", "cp -p"]:
    overview("import", "run", "--replace", input=ramp(1, 5000))
    append = start_waiting("run")
    shell(f"{copy} other/* run/")
    append.communicate(ramp(5001, 9000))
    assert append.returncode == 2
    shell("diff -r other run")

# A replacement frees the copy that an append was making of a hard-linked hour when it was stopped.
overview("import", "hour", input=b"v 25600Hz\n" + (b"v" + b" 999" * 25600 + b"\n") * 3600)
shell("cp -al hour backup; touch hour/.mine")
append = start_append("hour", lambda: len(os.listdir("hour")) > 3 or os.stat("hour/overview.blocks").st_nlink == 1)
append.send_signal(signal.SIGTERM)
assert append.wait() == -signal.SIGTERM
overview("import", "hour", "--replace", input=b"v 4Hz 1 2 3\n")
assert sorted(os.listdir("hour")) == [".mine", "overview.blocks", "overview.catalog"]
expect_intact("backup", 92_160_000)
