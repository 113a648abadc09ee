#!/usr/bin/env python3
# Checks the peak memory of the built program, $PROGRAM. It runs in an empty folder.
import os
import subprocess
import sys
from pathlib import Path

MIB = 1 << 20

# A child's peak starts at its parent's size, so each command gets a small parent of its own.
MEASURE = """
import os, sys
_, status, usage = os.wait4(os.posix_spawn(sys.argv[1], sys.argv[1:], os.environ), 0)
print(usage.ru_maxrss * (1 if sys.platform == "darwin" else 1024), file=sys.stderr)
sys.exit(status != 0)
"""


def peak_of(*arguments):
    """Returns the command's peak memory in bytes, and leaves what it prints in the file "printed"."""
    with open("printed", "wb") as printed:
        command = [sys.executable, "-S", "-c", MEASURE, os.environ["PROGRAM"], *arguments]
        finished = subprocess.run(command, stdout=printed, stderr=subprocess.PIPE, text=True)
    assert finished.returncode == 0, finished.stderr
    return int(finished.stderr)


def expect_within(peak, allowed, what):
    assert peak <= allowed, f"{what} took {peak // MIB} MiB, where {allowed // MIB} are allowed"


def line(kind, offset, data):
    fields = bytes([len(data), offset >> 8, offset & 0xFF, kind]) + data
    return b":%s%02X\n" % (fields.hex().encode(), -sum(fields) % 256)


def write_hex(records):
    with open("in.hex", "wb") as file:
        upper = 0
        for address, data in records:
            if address >> 16 != upper:
                upper = address >> 16
                file.write(line(4, 0, upper.to_bytes(2, "big")))
            file.write(line(0, address & 0xFFFF, data))
        file.write(line(1, 0, b""))


# 100,000 runs on each of 10 boards.
names = [f"b{n}" for n in range(10)]
Path("boards.txt").write_text("".join(f"board {name}\nsectors 0 1024 x 4K\n" for name in names))
write_hex((at, at.to_bytes(16, "big")) for at in range(0, 3_200_000, 32))
peak_of("build", "boards.txt", "--hex", "in.hex", ",".join(names), "--out", "update.fwu")
plan = peak_of("plan", "update.fwu", "b0")
show = peak_of("show", "update.fwu")
expect_within(show, plan + os.path.getsize("printed") + 4 * MIB, "show")
