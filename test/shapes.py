#!/usr/bin/env python3
"""Times reloading and renewing in the built program, PROGRAM, on records of several shapes."""
import os
import sys
import time
from contextlib import contextmanager

sys.dont_write_bytecode = True
from terminals import press, start

RENEWAL = "C-0-{0},Strip 0,Paper {0},both,2028-01-01,2028-12-29,none,\n"


def write(name, header, rows):
    with open(name, "w") as file:
        file.write("\n".join([header, *rows, ""]))


def write_records(strips, papers, counties_of, years):
    """Each paper has a row for each strip and year."""
    write("features.csv", "feature,kind", (f"Strip {f},comic" for f in range(strips)))
    write("circulation.csv", "paper,county,weekday,sunday", (
        f"Paper {p},County {c},100,100" for p in range(papers) for c in counties_of(p)
    ))
    write("contracts.csv", "contract,feature,paper,editions,starts,ends,exclusive,limit", (
        f"C-{f}-{p},Strip {f},Paper {p},both,{y}-01-01,{y}-12-31,none,"
        for y in years for f in range(strips) for p in range(papers)
    ))


@contextmanager
def selling_to(paper):
    """Runs the program, with Strip 0 selected for the paper."""
    program, terminal = start()
    try:
        press(terminal, b"", b"Pick a customer")
        press(terminal, f"/Paper {paper}\r\r".encode(), b"Catalog")
        yield terminal
    finally:
        program.kill()
        program.wait()
        os.close(terminal)


def seconds(terminal, keys, expected):
    started = time.monotonic()
    press(terminal, keys, expected)
    return time.monotonic() - started


def last_rows(count):
    with open("contracts.csv") as file:
        return sorted(file.readlines()[-count:])


def reload_and_renew_within(limit):
    with selling_to(0) as terminal:
        assert seconds(terminal, b"r", b"read again") < limit
        press(terminal, b"c", b"Record this renewal")
        assert seconds(terminal, b"\r", b"Recorded C-0-0") < limit
    assert last_rows(1) == [RENEWAL.format(0)]


def renew_together(*papers):
    with selling_to(papers[0]) as first, selling_to(papers[1]) as second:
        for terminal in first, second:
            press(terminal, b"c", b"Record this renewal")
        for terminal in first, second:
            os.write(terminal, b"\r")
        for terminal in first, second:
            press(terminal, b"", b"Recorded C-0-")
    assert last_rows(2) == [RENEWAL.format(paper) for paper in papers]


write_records(7, 2000, lambda p: [p], range(2018, 2028))
reload_and_renew_within(3)
renew_together(5, 6)

write_records(5, 20, lambda p: range(3200), [2027])
reload_and_renew_within(2)
