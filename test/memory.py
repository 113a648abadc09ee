#!/usr/bin/env python3
# Checks the peak memory of the built program, $PROGRAM, against the figures in README.md. It runs in
# an empty folder. Give it a number to draw that many shapes, in place of the usual few.
import os
import random
import subprocess
import sys
from dataclasses import dataclass
from pathlib import Path

from helpers import HEX_END, hex_file, hex_lines

MIB = 1 << 20

# A child's peak starts at its parent's size, so each command gets a small parent of its own.
MEASURE = """
import os, sys
_, status, usage = os.wait4(os.posix_spawn(sys.argv[1], sys.argv[1:], os.environ), 0)
print(usage.ru_maxrss * (1 if sys.platform == "darwin" else 1024), file=sys.stderr)
sys.exit(status != 0)
"""


def peak_of(*arguments):
    """Returns the command's peak memory in bytes, and leaves what it prints in the file "printed"."""
    with open("printed", "wb") as printed:
        command = [sys.executable, "-S", "-c", MEASURE, os.environ["PROGRAM"], *arguments]
        finished = subprocess.run(command, stdout=printed, stderr=subprocess.PIPE, text=True)
    assert finished.returncode == 0, finished.stderr
    return int(finished.stderr)


@dataclass
class Shape:
    """Every board has the same map, and all but the idle ones get all of the runs and copies."""

    boards: int = 1
    idle_boards: int = 0
    name_size: int = 1
    sectors_lines: int = 1
    protect_lines: int = 0
    sector_size: int = 4096
    runs: int = 1  # in the HEX file
    run_size: int = 16
    record_size: int = 255
    has_tails: bool = False  # The runs are all alike, and a second HEX file adds a byte to each.
    repeats: int = 1  # how many times the HEX file has each record
    copies: int = 0  # of one --piece, which go side by side after the runs
    piece_size: int = MIB
    pad: int = 4

    def write_inputs(self):
        """Returns the arguments that `build` takes them by."""
        make_bytes = bytes if self.has_tails else random.Random(1).randbytes
        step = self.run_size + 16
        records = (
            (n * step + at, make_bytes(min(self.record_size, self.run_size - at)))
            for n in range(self.runs)
            for at in range(0, self.run_size, self.record_size)
        )
        Path("in.hex").write_bytes(hex_lines(records) * self.repeats + HEX_END)
        Path("piece").write_bytes(make_bytes(self.piece_size))
        end = self.runs * step + self.copies * self.piece_size

        # The last sector is left for the protected areas.
        count = (end // self.sector_size + 1) // self.sectors_lines + 1
        size = count * self.sector_size
        lines = [f"sectors {n * size} {count} x {self.sector_size}\n" for n in range(self.sectors_lines)]
        lines += [f"protect {self.sectors_lines * size - 1} 1 {'p' * self.name_size}\n"] * self.protect_lines
        names = [f"{n}".rjust(self.name_size, "b") for n in range(self.boards + self.idle_boards)]
        Path("boards.txt").write_text("".join(f"board {name}\n{''.join(lines)}" for name in names))

        listed = ",".join(names[: self.boards])
        addresses = range(self.runs * step, end, self.piece_size)
        pieces = [word for at in addresses for word in ("--piece", "piece", str(at), listed)]
        if self.has_tails:
            tails = ((n * step + self.run_size, b"x") for n in range(self.runs))
            Path("tails.hex").write_bytes(hex_file(tails))
            pieces += ["--hex", "tails.hex", listed]
        return ["boards.txt", "--hex", "in.hex", listed, *pieces]


def draw(seed):
    """Returns a shape that needs some tens of megabytes, shared out at random."""
    pick = random.Random(seed)

    # A list has the most spare room when it's just longer than a power of two.
    def up_to(limit):
        return min((1 << pick.randrange(max(limit, 1).bit_length())) + pick.randrange(2), max(limit, 1))

    def near(limit):
        return max(up_to(limit) for _ in range(3))

    shape = Shape(boards=up_to(3000), name_size=pick.choice([1, 30]), record_size=pick.choice([16, 129, 255]))
    shape.idle_boards = up_to(100_000) - 1
    lines = 300_000 // (shape.boards + shape.idle_boards)
    shape.sectors_lines, shape.protect_lines = up_to(lines), up_to(lines) - 1
    shape.sector_size = pick.choice([16, 256, 4096] if shape.sectors_lines < 20_000 else [16, 256])
    shape.pad = pick.choice([2, shape.sector_size])
    shape.run_size, shape.piece_size = up_to(100_000), up_to(16 * MIB)
    records = 150_000 // -(-shape.run_size // shape.record_size)
    shape.runs = near(min(records, 2_000_000 // shape.boards))
    shape.repeats = up_to(records // shape.runs)
    shape.copies = near(min(32 * MIB // shape.piece_size, 10_000 // shape.boards))
    return shape


def measure(shape):
    """Yields each command, its peak, and what README.md allows it."""
    size = os.path.getsize
    board = "0".rjust(shape.name_size, "b")
    pieces = shape.runs * (1 + shape.has_tails) + shape.copies
    boards = shape.boards + shape.idle_boards

    def for_text(name):
        return 2 * size(name) + 150 * Path(name).read_bytes().count(b"\n")

    inputs = shape.write_inputs()
    peak = peak_of("build", *inputs, "--out", "update.fwu")
    for_update = (
        16 * MIB
        + 2.5 * size("update.fwu")
        + 40 * pieces * shape.boards
        + 150 * pieces
        + 400 * boards
        + 200 * (shape.sectors_lines + shape.protect_lines) * boards
    )
    for_options = (inputs.count("--piece") + inputs.count("--hex")) * (2500 + 100 * shape.boards)
    for_texts = sum(for_text(word) for word in inputs if word.endswith((".txt", ".hex")))
    yield "build", peak, for_update + for_options + for_texts

    plan = peak_of("plan", "update.fwu", board)
    for_plan = for_update + 1.5 * size("printed")
    yield "plan", plan, for_plan

    peak = peak_of("plan", "update.fwu", board, "--boards", "boards.txt")
    yield "plan --boards", peak, for_plan + for_text("boards.txt")

    peak = peak_of("show", "update.fwu")
    yield "show", peak, min(for_update, plan + 4 * MIB) + size("printed")

    peak = peak_of("apply", "update.fwu", board, "--blank", "--out", "out")
    yield "apply", peak, for_update + size("out")

    peak = peak_of("export", "update.fwu", board, "--out", "out")
    yield "export", peak, for_update + 2 * size("out")

    peak = peak_of("export", "update.fwu", board, "--pad", str(shape.pad), "--out", "out")
    yield "export --pad", peak, for_update + 2 * size("out") + 200 * pieces


# Each of these has a great deal of one thing.
EXTREMES = [
    Shape(boards=10, runs=100_000),
    Shape(boards=100, runs=100_000),
    Shape(boards=10_000, runs=129),
    Shape(idle_boards=140_000, name_size=30),
    Shape(sectors_lines=270_000, sector_size=16),
    Shape(protect_lines=270_000, name_size=30),
    Shape(runs=270_000, run_size=3),
    Shape(runs=1000, run_size=129, repeats=270),
    Shape(runs=30_000, run_size=1025),
    Shape(runs=10_000, run_size=4000, has_tails=True),
    Shape(copies=256),
    Shape(copies=16_500, piece_size=1, boards=10),
    Shape(copies=1, piece_size=32 * MIB, sector_size=16),
]

if __name__ == "__main__":
    draws = int(sys.argv[1]) if sys.argv[1:] else 4
    failures = [
        f"{command} took {peak // MIB} MiB, where {allowed / MIB:.0f} are allowed, with {shape}"
        for shape in EXTREMES + [draw(seed) for seed in range(draws)]
        for command, peak, allowed in measure(shape)
        if peak > allowed
    ]
    assert not failures, "\n".join(failures)
