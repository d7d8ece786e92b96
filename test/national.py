#!/usr/bin/env python3
"""Runs the built program, PROGRAM, on more records than a national syndicate has."""
import fcntl
import os
import pty
import re
import select
import struct
import subprocess
import termios
import time

FEATURES, PAPERS, COUNTIES = 500, 3000, 3200


def write(name, header, rows):
    with open(name, "w") as file:
        file.write("\n".join([header, *rows]))


def write_records():
    """Paper 0 sells in every county, and each other paper in 20. There are 150,000 contracts."""
    write("features.csv", "feature,kind", (f"Strip {f},comic" for f in range(FEATURES)))
    write("circulation.csv", "paper,county,weekday,sunday", (
        f"Paper {p},County {c},100,100"
        for p in range(PAPERS)
        for c in (range(p, p + 20) if p else range(COUNTIES))
    ))
    write("contracts.csv", "contract,feature,paper,editions,starts,ends,exclusive,limit", (
        f"C-{f}-{p},Strip {f},Paper {p},both,2020-01-01,,sunday,20"
        for f in range(FEATURES)
        for p in range(1 + f % 9, PAPERS, 10)
    ))


def press(terminal, keys, expected):
    """Types the keys, and waits until the expected text is drawn."""
    started, output = time.monotonic(), b""
    os.write(terminal, keys)
    while expected.replace(b" ", b"") not in re.sub(rb"\x1b\[[0-9;?]*[A-Za-z]| ", b"", output):
        assert select.select([terminal], [], [], 30)[0], f"no {expected} in {output}"
        output += os.read(terminal, 65536)
    print(f"{time.monotonic() - started:.2f} s: {expected.decode()}")


write_records()
terminal, child_end = pty.openpty()
fcntl.ioctl(child_end, termios.TIOCSWINSZ, struct.pack("HHHH", 24, 80, 0, 0))
program = subprocess.Popen(
    [os.environ["PROGRAM"], ".", "--start", "2027-02-01"],
    stdin=child_end,
    stdout=child_end,
    env={**os.environ, "TERM": "xterm"},
)
os.close(child_end)
try:
    press(terminal, b"", b"Pick a customer")
    press(terminal, b"\r", b"Blocked 500")
    press(terminal, b"\r", b"300 contracts in the way")
    press(terminal, b"e", b"would honor every contract")
    press(terminal, b"\x1b", b"Available 500")
    press(terminal, b"l2027-09-30\r", b"(242 days)")
    with open("circulation.csv", "a") as file:
        file.write("\nPaper 1,Parish 3199,1,1")
    press(terminal, b"r", b'"County 3199" on line 3201 and "Parish 3199"')
    os.write(terminal, b"q")
    assert program.wait(30) == 0
finally:
    program.kill()
