#!/usr/bin/env python3
"""Has several runs of the built program, PROGRAM, record sales in one folder at the same moment."""
import os
import sys
from contextlib import ExitStack

sys.dont_write_bytecode = True
from records import CONTRACTS_HEADER, comics, contract_lines, write_records
from terminals import press, running

COUNT = 6


def race(strip_of):
    """Each colleague sells a strip to its own paper. Returns those whose sales were recorded."""
    write_records(comics(COUNT), (f"Paper {n},Lake,9,0" for n in range(COUNT)), [])
    os.chmod("contracts.csv", 0o664)
    with ExitStack() as programs:
        runs = [programs.enter_context(running()) for _ in range(COUNT)]
        for n, (_, terminal) in enumerate(runs):
            press(terminal, b"", b"Pick a customer")
            press(terminal, f"/Paper {n}\r\rx10\r/Strip {strip_of(n)}\rwC-{n}".encode(), b"Record this")
        for _, terminal in runs:
            os.write(terminal, b"\r")
        told = [press(terminal, b"", b"ecorded") for _, terminal in runs]

    winners = [n for n in range(COUNT) if b"Notrecorded" not in told[n]]
    header, *rows = contract_lines()
    assert header == CONTRACTS_HEADER + "\n"
    assert sorted(rows) == [
        f"C-{n},Strip {strip_of(n)},Paper {n},weekday,2027-02-01,,weekday,10\n" for n in winners
    ]
    assert os.stat("contracts.csv").st_mode & 0o777 == 0o664
    return winners


for _ in range(5):
    assert len(race(lambda n: 0)) == 1
    assert len(race(lambda n: n)) == COUNT
