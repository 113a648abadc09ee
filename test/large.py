#!/usr/bin/env python3
# Runs the built program, $PROGRAM, on a large update, and reads that update as a bootloader would,
# from the layout in README.md and with zlib's CRC-32. It runs in an empty folder.
import random
import zlib
from pathlib import Path

from helpers import run

MIB = 1 << 20
EXTERNAL = (1 << 32) - 128 * MIB  # This flash ends at the last address.
BOARDS = [f"rev-{n}" for n in range(20)]


def read_update(file):
    """Returns each board's regions, protected areas and segments, and the payloads."""
    assert file[:8] == b"FWUP\0\0\0\1"
    assert zlib.crc32(file[:-4]) == int.from_bytes(file[-4:], "big")
    at = 8

    def take(size):
        nonlocal at
        at += size
        return file[at - size : at]

    def number(size):
        return int.from_bytes(take(size), "big")

    def each(read):
        return [read() for _ in range(number(8))]

    def board():
        name = take(number(8)).decode()
        regions = each(lambda: (number(4), number(8), number(8)))
        protected = each(lambda: (take(number(8)), number(4), number(8)))
        return name, (regions, protected, each(lambda: (number(4), number(8))))

    def payload():
        data = take(number(8))
        assert number(4) == zlib.crc32(data)
        return data

    boards, payloads = dict(each(board)), each(payload)
    assert at == len(file) - 4
    return boards, payloads


Path("boards.txt").write_text("".join(f"""
    board {name}
      sectors 0 256 x 4K
      protect 0xff000 256 calibration
      sectors {EXTERNAL} 0x80000 x 256
      protect {EXTERNAL} 4K radio-trim
""" for name in BOARDS))

# Every board gets one large piece, and a tenth of many small ones that overlap it and agree.
assets = random.Random(1).randbytes(64 * MIB)
start = (1 << 32) - len(assets)
pieces = [(start, assets, BOARDS), (5, b"boot", BOARDS[:1])]
for n in range(2000):
    pieces.append((start + n * 1000, assets[n * 1000 : n * 1000 + 1500], BOARDS[n % 10 :: 10]))

options = []
for n, (address, data, boards) in enumerate(pieces):
    Path(f"p{n}").write_bytes(data)
    options += ["--piece", f"p{n}", hex(address), ",".join(boards)]
run("build", "boards.txt", *options, "--out", "update.fwu")

tables, payloads = read_update(Path("update.fwu").read_bytes())
assert list(tables) == BOARDS and len(payloads) == len(pieces)
for name, (regions, protected, rows) in tables.items():
    assert regions == [(0, MIB, 4096), (EXTERNAL, 128 * MIB, 256)]
    assert protected == [(b"calibration", 0xFF000, 256), (b"radio-trim", EXTERNAL, 4096)]
    meant = [(address, data) for address, data, boards in pieces if name in boards]
    assert [(address, payloads[n]) for address, n in rows] == sorted(meant, key=lambda pair: pair[0])

assert f"{len(assets)}  {zlib.crc32(assets):08x}\n".encode() in run("show", "update.fwu")
assert run("plan", "update.fwu", "rev-0").count(b"erase ") == 1 + len(assets) // 256

Path("dump").write_bytes(bytes(129 * MIB))
run("apply", "update.fwu", "rev-0", "--before", "dump", "--out", "image")
first_sector = (b"\xff" * 5 + b"boot").ljust(4096, b"\xff")
assert Path("image").read_bytes() == first_sector.ljust(65 * MIB, b"\0") + assets
