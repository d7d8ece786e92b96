#!/usr/bin/env python3
"""Has several runs of the built program, PROGRAM, record sales in one folder at the same moment."""
import os
import sys

sys.dont_write_bytecode = True
from terminals import press, start

COUNT = 6
HEADER = "contract,feature,paper,editions,starts,ends,exclusive,limit\n"


def race(strip_of):
    """Each colleague sells a strip to its own paper. Returns those whose sales were recorded."""
    with open("contracts.csv", "w") as file:
        file.write(HEADER)
    os.chmod("contracts.csv", 0o664)
    runs = [start() for _ in range(COUNT)]
    try:
        for n, (_, terminal) in enumerate(runs):
            press(terminal, b"", b"Pick a customer")
            press(terminal, f"/Paper {n}\r\rx10\r/Strip {strip_of(n)}\rwC-{n}".encode(), b"Record this")
        for _, terminal in runs:
            os.write(terminal, b"\r")
        told = [press(terminal, b"", b"ecorded") for _, terminal in runs]
    finally:
        for program, terminal in runs:
            program.kill()
            program.wait()
            os.close(terminal)

    winners = [n for n in range(COUNT) if b"Notrecorded" not in told[n]]
    with open("contracts.csv") as file:
        assert file.readline() == HEADER
        assert sorted(file) == [
            f"C-{n},Strip {strip_of(n)},Paper {n},weekday,2027-02-01,,weekday,10\n" for n in winners
        ]
    assert os.stat("contracts.csv").st_mode & 0o777 == 0o664
    return winners


with open("features.csv", "w") as file:
    file.write("feature,kind\n" + "".join(f"Strip {n},comic\n" for n in range(COUNT)))
with open("circulation.csv", "w") as file:
    file.write("paper,county,weekday,sunday\n" + "".join(f"Paper {n},Lake,9,0\n" for n in range(COUNT)))

for _ in range(5):
    assert len(race(lambda n: 0)) == 1
    assert len(race(lambda n: n)) == COUNT
