#!/usr/bin/env python3
# Checks that the built program, $PROGRAM, takes time in proportion to its input. It runs in an empty
# folder. Each command here needs well under a second.
import os
import resource
import subprocess
from pathlib import Path

CPU_SECONDS = 5
SECTORS = 1 << 18


def run(*arguments):
    finished = subprocess.run(
        [os.environ["PROGRAM"], *arguments],
        stdout=subprocess.DEVNULL,
        preexec_fn=lambda: resource.setrlimit(resource.RLIMIT_CPU, (CPU_SECONDS, CPU_SECONDS)),
    )
    assert finished.returncode == 0, f"{arguments[0]} failed, or ran for {CPU_SECONDS} s"


# A board file that a script wrote may have a line for each sector.
Path("boards.txt").write_text("board a\n" + "".join(f"sectors {n * 256} 1 x 256\n" for n in range(SECTORS)))
Path("piece").write_bytes(b"x")
pieces = [word for n in range(0, SECTORS, 16) for word in ("-p", "piece", str(n * 256), "a")]
run("build", "boards.txt", *pieces, "--out", "update.fwu")
run("apply", "update.fwu", "a", "--out", "image")
