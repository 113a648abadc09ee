#!/usr/bin/env python3
# Takes 16 MiB of data through the built program, $PROGRAM, from Intel HEX and back, in shapes that
# would show time or memory that goes by the gaps or the records' order. It runs in an empty folder.
import random
from pathlib import Path

from helpers import hex_file, run

CPU_SECONDS = 20  # Each command here needs about one.
SIZE = 16 << 20


def exported(file, *options):
    Path("in.hex").write_bytes(file)
    run("build", "boards.txt", "--hex", "in.hex", "a", "--out", "update.fwu", cpu_seconds=CPU_SECONDS)
    run("export", "update.fwu", "a", "--boards", "boards.txt", *options, "--out", "out.hex", cpu_seconds=CPU_SECONDS)
    return Path("out.hex").read_bytes()


def cut(size, address_of):
    return [(address_of(at), data[at : at + size]) for at in range(0, SIZE, size)]


def shuffled(records):
    return random.Random(2).sample(records, len(records))


Path("boards.txt").write_text("board a\nsectors 0 0x100000 x 4K\nprotect 0 1 calibration\n")
data = random.Random(1).randbytes(SIZE)

# One run that ends at the last address. Records of 255 bytes run on past offset 0xFFFF.
start = (1 << 32) - SIZE
rows = cut(16, lambda at: start + at)
expected = hex_file(rows)
assert exported(expected) == expected
assert exported(hex_file(reversed(rows))) == expected
assert exported(hex_file(shuffled(rows[::2] + cut(255, lambda at: start + at)))) == expected

# A million runs, all over the address space.
rows = cut(16, lambda at: 4096 + at * 255)
assert exported(hex_file(shuffled(rows))) == hex_file(rows)

# A million runs that share their units, with the first and the last three bytes of each row unwritten.
rows = cut(16, lambda at: start + at)
middles = hex_file((address + 3, row[3:13]) for address, row in rows)
expected = hex_file((address, b"\xff" * 3 + row[3:13] + b"\xff" * 3) for address, row in rows)
assert exported(middles, "--pad", "4K") == expected

# One byte in each of many units, so that the file is nearly all padding.
units = range(4096, 1 << 32, 1 << 20)
page = b"\xff" * 100 + b"x" + b"\xff" * 3995
expected = hex_file((unit + at, page[at : at + 16]) for unit in units for at in range(0, 4096, 16))
assert exported(hex_file((unit + 100, b"x") for unit in units), "--pad", "4K") == expected
