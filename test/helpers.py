# What the scripts here share. It has no #! line, so it isn't run as one of them.
import os
import resource
import subprocess

HEX_END = b":00000001FF\n"


def run(*arguments, cpu_seconds=None):
    """Runs the built program, $PROGRAM, which has to succeed, and returns what it prints."""

    def limit_time():
        if cpu_seconds is not None:
            resource.setrlimit(resource.RLIMIT_CPU, (cpu_seconds, cpu_seconds))

    finished = subprocess.run([os.environ["PROGRAM"], *arguments], stdout=subprocess.PIPE, preexec_fn=limit_time)
    assert finished.returncode == 0, f"{arguments[0]} failed, or ran out of time ({finished.returncode})"
    return finished.stdout


def hex_line(kind, offset, data):
    fields = bytes([len(data), offset >> 8, offset & 0xFF, kind]) + data
    return b":%s%02X\n" % (fields.hex().upper().encode(), -sum(fields) % 256)


def hex_lines(records):
    """Returns a data record for each address and its bytes, with the type 04 records that they need."""
    lines, upper = [], None
    for address, data in records:
        if address >> 16 != upper:
            upper = address >> 16
            lines.append(hex_line(4, 0, upper.to_bytes(2, "big")))
        lines.append(hex_line(0, address & 0xFFFF, data))
    return b"".join(lines)


def hex_file(records):
    return hex_lines(records) + HEX_END
