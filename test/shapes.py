#!/usr/bin/env python3
"""Times reloading and renewing in the built program, PROGRAM, on records of several shapes."""
import os
import sys
import time
from contextlib import contextmanager

sys.dont_write_bytecode = True
from records import comics, contract_lines, write_records
from terminals import press, running

RENEWAL = "C-0-{0},Strip 0,Paper {0},both,2028-01-01,2028-12-29,none,\n"


def write_shape(strips, papers, counties_of, years_of, promise="none,"):
    """Each paper has a row for each strip and each of its years."""
    circulation = (f"Paper {p},County {c},100,100" for p in range(papers) for c in counties_of(p))
    contracts = (
        f"C-{f}-{p},Strip {f},Paper {p},both,{y:04}-01-01,{y:04}-12-31,{promise}"
        for f in range(strips) for p in range(papers) for y in years_of(p)
    )
    write_records(comics(strips), circulation, contracts)


@contextmanager
def selling_to(paper):
    """Runs the program, with Strip 0 selected for the paper."""
    with running() as (_, terminal):
        press(terminal, b"", b"Pick a customer")
        press(terminal, f"/Paper {paper}\r\r".encode(), b"Catalog")
        yield terminal


def seconds(terminal, keys, expected):
    started = time.monotonic()
    press(terminal, keys, expected)
    return time.monotonic() - started


def last_rows(count):
    return sorted(contract_lines()[-count:])


def reload_and_renew_within(limit):
    with selling_to(0) as terminal:
        assert seconds(terminal, b"r", b"read again") < limit
        press(terminal, b"c", b"Record this renewal")
        assert seconds(terminal, b"\r", b"Recorded C-0-0") < limit
    assert last_rows(1) == [RENEWAL.format(0)]


def renew_together(*papers):
    with selling_to(papers[0]) as first, selling_to(papers[1]) as second:
        for terminal in first, second:
            press(terminal, b"c", b"Record this renewal")
        for terminal in first, second:
            os.write(terminal, b"\r")
        for terminal in first, second:
            press(terminal, b"", b"Recorded C-0-")
    assert last_rows(2) == [RENEWAL.format(paper) for paper in papers]


def work_per_row(strips, papers, counties, years):
    """Returns the processor time that each step takes for a row, which a busy machine spoils less."""
    # Paper 0 can renew, and the others' rows are still to come. No promise is ever broken, but
    # each has to be judged.
    write_shape(
        strips,
        papers,
        lambda p: range(counties),
        lambda p: range(2027, 2027 + years) if p else range(2028 - years, 2028),
        "both,100",
    )
    steps = {
        "start": (b"", b"Pick a customer"),
        "pick": (b"\r", b"Catalog"),
        "ask": (b"c", b"Record this renewal"),
        "renew": (b"\r", b"Recorded C-0-0"),
        "promise": (b"f2029-01-01\rx10\r", b"a limit of 10%"),
        "reload": (b"r", b"read again"),
        "allow": (b"x100\rw", b"Record this sale"),
        "sell": (b"N-1\r", b"Recorded N-1"),
    }
    used, taken = 0, {}
    with running() as (program, terminal):
        for name, (keys, expected) in steps.items():
            press(terminal, keys, expected)
            with open(f"/proc/{program.pid}/schedstat") as file:
                before, used = used, int(file.read().split()[0])
            taken[name] = (used - before) / (strips + papers * counties + strips * papers * years)
    return taken


def check_proportions(shape):
    """`shape` gives the sizes for `work_per_row`, for any multiple of its smallest files."""
    small, large = work_per_row(*shape(1)), work_per_row(*shape(8))
    for step, times_start in ("reload", 6), ("renew", 12), ("sell", 12):
        assert large[step] < times_start * large["start"], (shape(8), step, large)
        assert large[step] < 4 * small[step], (shape(8), step, small, large)


write_shape(7, 2000, lambda p: [p], lambda p: range(2018, 2028))
reload_and_renew_within(3)
renew_together(5, 6)

write_shape(5, 20, lambda p: range(3200), lambda p: [2027])
reload_and_renew_within(2)

# Strips, papers, counties for each paper, and years. Each grows alone, and then the counties grow
# along with the contracts.
check_proportions(lambda n: (2000 * n, 4, 1, 1))
check_proportions(lambda n: (1, 4000 * n, 1, 1))
check_proportions(lambda n: (1, 4, 2000 * n, 1))
check_proportions(lambda n: (1, 40, 1, 200 * n))
check_proportions(lambda n: (400 * n, 10, 400 * n, 1))
check_proportions(lambda n: (1, 20, 400 * n, 200 * n))
