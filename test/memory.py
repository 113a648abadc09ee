#!/usr/bin/env python3
# Checks the peak memory of the built program, $PROGRAM. It runs in an empty folder.
import os
import random
import subprocess
import sys
from dataclasses import dataclass
from pathlib import Path

MIB = 1 << 20

# A child's peak starts at its parent's size, so each command gets a small parent of its own.
MEASURE = """
import os, sys
_, status, usage = os.wait4(os.posix_spawn(sys.argv[1], sys.argv[1:], os.environ), 0)
print(usage.ru_maxrss * (1 if sys.platform == "darwin" else 1024), file=sys.stderr)
sys.exit(status != 0)
"""


def peak_of(*arguments):
    """Returns the command's peak memory in bytes, and leaves what it prints in the file "printed"."""
    with open("printed", "wb") as printed:
        command = [sys.executable, "-S", "-c", MEASURE, os.environ["PROGRAM"], *arguments]
        finished = subprocess.run(command, stdout=printed, stderr=subprocess.PIPE, text=True)
    assert finished.returncode == 0, finished.stderr
    return int(finished.stderr)


def line(kind, offset, data):
    fields = bytes([len(data), offset >> 8, offset & 0xFF, kind]) + data
    return b":%s%02X\n" % (fields.hex().encode(), -sum(fields) % 256)


def write_hex(records):
    with open("in.hex", "wb") as file:
        upper = 0
        for address, data in records:
            if address >> 16 != upper:
                upper = address >> 16
                file.write(line(4, 0, upper.to_bytes(2, "big")))
            file.write(line(0, address & 0xFFFF, data))
        file.write(line(1, 0, b""))


@dataclass
class Shape:
    """Every board is the same, and all but the idle ones get all of the runs."""

    boards: int = 1
    idle_boards: int = 0
    sectors_lines: int = 1
    protect_lines: int = 0
    sector_size: int = 4096
    runs: int = 1
    run_size: int = 16
    copies: int = 0  # of one 1 MiB --piece, which go side by side after the runs

    def write_inputs(self):
        """Returns the arguments that `build` takes them by."""
        step = self.run_size + 16
        data = random.Random(1)
        write_hex((n * step, data.randbytes(self.run_size)) for n in range(self.runs))

        Path("piece").write_bytes(data.randbytes(MIB))
        end = self.runs * step + self.copies * MIB

        # The last sector is left for the protected areas.
        count = (end // self.sector_size + 1) // self.sectors_lines + 1
        size = count * self.sector_size
        lines = [f"sectors {n * size} {count} x {self.sector_size}\n" for n in range(self.sectors_lines)]
        lines += [f"protect {self.sectors_lines * size - 1} 1 trim\n"] * self.protect_lines
        names = [f"b{n}" for n in range(self.boards + self.idle_boards)]
        Path("boards.txt").write_text("".join(f"board {name}\n{''.join(lines)}" for name in names))
        listed = ",".join(names[: self.boards])
        addresses = range(self.runs * step, end, MIB)
        pieces = [word for at in addresses for word in ("--piece", "piece", str(at), listed)]
        return ["boards.txt", "--hex", "in.hex", listed, *pieces]


def measure(shape):
    """Yields each command, its peak, and what README.md allows it."""
    size = os.path.getsize
    peak = peak_of("build", *shape.write_inputs(), "--out", "update.fwu")
    for_update = 16 * MIB + 2 * size("update.fwu")
    yield "build", peak, for_update + size("in.hex") + 100 * shape.runs

    plan = peak_of("plan", "update.fwu", "b0")
    yield "plan", plan, for_update + 60 * Path("printed").read_bytes().count(b"erase ")

    peak = peak_of("show", "update.fwu")
    yield "show", peak, plan + size("printed") + 4 * MIB

    peak = peak_of("apply", "update.fwu", "b0", "--blank", "--out", "out")
    yield "apply", peak, for_update + size("out")

    peak = peak_of("export", "update.fwu", "b0", "--out", "out")
    yield "export", peak, for_update + size("out") + 100 * (shape.runs + shape.copies)


# Each of these has a great many of one thing.
SHAPES = [
    Shape(boards=10, runs=100_000),
    Shape(boards=100, runs=100_000),
    Shape(copies=256),
    Shape(idle_boards=140_000),
    Shape(sectors_lines=270_000, sector_size=16),
    Shape(protect_lines=270_000),
    Shape(runs=270_000, run_size=3),
]

if __name__ == "__main__":
    failures = [
        f"{command} took {peak // MIB} MiB, where {allowed // MIB} are allowed, with {shape}"
        for shape in SHAPES
        for command, peak, allowed in measure(shape)
        if peak > allowed
    ]
    assert not failures, "\n".join(failures)
