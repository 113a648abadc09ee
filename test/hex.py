#!/usr/bin/env python3
# Takes 16 MiB of data through the built program, $PROGRAM, from Intel HEX and back, in shapes that
# would show time or memory that goes by the gaps or the records' order. It runs in an empty folder.
import os
import random
import resource
import subprocess
from pathlib import Path

CPU_SECONDS = 20  # Each command here needs about one.
SIZE = 16 << 20
END = b":00000001FF\n"


def run(*arguments):
    subprocess.run(
        [os.environ["PROGRAM"], *arguments],
        check=True,
        preexec_fn=lambda: resource.setrlimit(resource.RLIMIT_CPU, (CPU_SECONDS, CPU_SECONDS)),
    )


def line(kind, offset, data):
    fields = bytes([len(data), offset >> 8, offset & 0xFF, kind]) + data
    return b":%s%02X\n" % (fields.hex().upper().encode(), -sum(fields) % 256)


def hex_file(records):
    lines, upper = [], None
    for address, data in records:
        if address >> 16 != upper:
            upper = address >> 16
            lines.append(line(4, 0, upper.to_bytes(2, "big")))
        lines.append(line(0, address & 0xFFFF, data))
    return b"".join(lines) + END


def exported(file, *options):
    Path("in.hex").write_bytes(file)
    run("build", "boards.txt", "--hex", "in.hex", "a", "--out", "update.fwu")
    run("export", "update.fwu", "a", "--boards", "boards.txt", *options, "--out", "out.hex")
    return Path("out.hex").read_bytes()


def cut(size, address_of):
    return [(address_of(at), data[at : at + size]) for at in range(0, SIZE, size)]


def shuffled(records):
    return random.Random(2).sample(records, len(records))


Path("boards.txt").write_text("board a\nsectors 0 0x100000 x 4K\nprotect 0 1 calibration\n")
data = random.Random(1).randbytes(SIZE)

# One run that ends at the last address. Records of 255 bytes run on past offset 0xFFFF.
start = (1 << 32) - SIZE
rows = cut(16, lambda at: start + at)
expected = hex_file(rows)
assert exported(expected) == expected
assert exported(hex_file(reversed(rows))) == expected
assert exported(hex_file(shuffled(rows[::2] + cut(255, lambda at: start + at)))) == expected

# A million runs, all over the address space.
rows = cut(16, lambda at: 4096 + at * 255)
assert exported(hex_file(shuffled(rows))) == hex_file(rows)

# A million runs that share their units, with the first and the last three bytes of each row unwritten.
rows = cut(16, lambda at: start + at)
middles = hex_file((address + 3, row[3:13]) for address, row in rows)
expected = hex_file((address, b"\xff" * 3 + row[3:13] + b"\xff" * 3) for address, row in rows)
assert exported(middles, "--pad", "4K") == expected

# One byte in each of many units, so that the file is nearly all padding.
units = range(4096, 1 << 32, 1 << 20)
page = b"\xff" * 100 + b"x" + b"\xff" * 3995
expected = hex_file((unit + at, page[at : at + 16]) for unit in units for at in range(0, 4096, 16))
assert exported(hex_file((unit + 100, b"x") for unit in units), "--pad", "4K") == expected
