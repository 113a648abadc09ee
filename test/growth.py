#!/usr/bin/env python3
# Checks that the built program, $PROGRAM, takes time in proportion to its input. It runs in an empty
# folder. Each command here needs well under a second.
import itertools
from pathlib import Path

from helpers import run

CPU_SECONDS = 5
SECTORS = 1 << 18
SECTOR_SIZE = 16
HALF = SECTORS * SECTOR_SIZE // 2  # Pieces go in the first half, and the second is protected.


# A board file that a script wrote may have a line for each sector.
sectors = {
    "one sectors line": [f"sectors 0 {SECTORS} x {SECTOR_SIZE}"],
    "many sectors lines": [f"sectors {at} 1 x {SECTOR_SIZE}" for at in range(0, 2 * HALF, SECTOR_SIZE)],
}
protected = {
    "one protect line": [f"protect {HALF} {HALF} trim"],
    "many protect lines": [f"protect {at} 1 trim" for at in range(HALF, 2 * HALF, SECTOR_SIZE)],
    "many wide protect lines": [f"protect {at} {2 * HALF - at} trim" for at in range(HALF, 2 * HALF, 8 * SECTOR_SIZE)],
}

Path("large").write_bytes(b"x" * HALF)
Path("small").write_bytes(b"x")
large = ["-p", "large", "0", "a"]
small = [word for at in range(0, HALF, 8 * SECTOR_SIZE) for word in ("-p", "small", str(at), "a")]
pieces = {"one large piece": large, "many small pieces": small, "small pieces on a large one": large + small}

# Work that grows as the product of any two of these counts runs out of time in one of the cases.
for case in itertools.product(sectors, protected, pieces):
    Path("boards.txt").write_text("\n".join(["board a", *sectors[case[0]], *protected[case[1]]]))

    # Today's file has its sectors split as the update's are for plan, and the other way for apply.
    (other_split,) = (lines for name, lines in sectors.items() if name != case[0])
    Path("today.txt").write_text("\n".join(["board a", *other_split, *protected[case[1]]]))

    print("With", ", ".join(case), flush=True)  # This names the case if it fails.
    for command in [
        ["build", "boards.txt", *pieces[case[2]], "--out", "update.fwu"],
        ["show", "update.fwu"],
        ["plan", "update.fwu", "a"],
        ["apply", "update.fwu", "a", "--blank", "--out", "image"],
        ["export", "update.fwu", "a", "--out", "out.hex"],
        ["export", "update.fwu", "a", "--pad", str(SECTOR_SIZE), "--out", "out.hex"],
        ["plan", "update.fwu", "a", "--boards", "boards.txt"],
        ["apply", "update.fwu", "a", "--boards", "today.txt", "--blank", "--out", "image"],
    ]:
        run(*command, cpu_seconds=CPU_SECONDS)
