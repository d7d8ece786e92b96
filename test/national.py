#!/usr/bin/env python3
"""Runs the built program, PROGRAM, on more records than a national syndicate has."""
import os
import sys

sys.dont_write_bytecode = True
from records import comics, contract_lines, write_records
from terminals import press, running

FEATURES, PAPERS, COUNTIES = 500, 3000, 3200

# Paper 0 sells in every county, and each other paper in 20. There are 150,000 contracts.
circulation = (
    f"Paper {p},County {c},100,100"
    for p in range(PAPERS)
    for c in (range(p, p + 20) if p else range(COUNTIES))
)
contracts = (
    f"C-{f}-{p},Strip {f},Paper {p},both,2020-01-01,,sunday,20"
    for f in range(FEATURES)
    for p in range(1 + f % 9, PAPERS, 10)
)
write_records(comics(FEATURES), circulation, contracts, ending="")

with running() as (program, terminal):
    press(terminal, b"", b"Pick a customer")
    press(terminal, b"\r", b"Blocked 500")
    press(terminal, b"\r", b"300 contracts in the way")
    press(terminal, b"e", b"would honor every contract")
    press(terminal, b"\x1b", b"Available 500")
    press(terminal, b"l2027-09-30\r", b"(242 days)")
    press(terminal, b"x0.62\r", b"Only your promise")
    press(terminal, b"\r", b"could promise is 0.63%")
    press(terminal, b"x0.63\r", b"would honor")
    press(terminal, b"wN-1\r", b"Recorded N-1")
    press(terminal, b"c", b"2028-09-28 (52 weeks)")
    press(terminal, b"\r", b"Recorded N-1 through 2028-09-28")
    assert "".join(contract_lines()).endswith(
        ",20\nN-1,Strip 0,Paper 0,weekday,2027-02-01,2027-09-30,weekday,0.63\n"
        "N-1,Strip 0,Paper 0,weekday,2027-10-01,2028-09-28,weekday,0.63\n"
    )
    with open("circulation.csv", "a") as file:
        file.write("\nPaper 1,Parish 3199,1,1")
    press(terminal, b"r", b'"County 3199" on line 3201 and "Parish 3199"')
    os.write(terminal, b"q")
    assert program.wait(30) == 0
