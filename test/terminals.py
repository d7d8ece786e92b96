"""Runs the built program, PROGRAM, on a terminal, for the scripts beside this file."""
import fcntl
import os
import pty
import re
import select
import struct
import subprocess
import termios
import time
from contextlib import contextmanager


@contextmanager
def running():
    """Runs the program on the current folder until the block ends. Gives it and its terminal."""
    terminal, child_end = pty.openpty()
    fcntl.ioctl(child_end, termios.TIOCSWINSZ, struct.pack("HHHH", 24, 80, 0, 0))
    program = subprocess.Popen(
        [os.environ["PROGRAM"], ".", "--start", "2027-02-01"],
        stdin=child_end,
        stdout=child_end,
        env={**os.environ, "TERM": "xterm"},
    )
    os.close(child_end)
    try:
        yield program, terminal
    finally:
        program.kill()
        program.wait()
        os.close(terminal)


def unspaced(output):
    return re.sub(rb"\x1b\[[0-9;?]*[A-Za-z]| ", b"", output)


def press(terminal, keys, expected):
    """Types the keys, and waits until the expected text is drawn. Returns what was, unspaced."""
    started, output = time.monotonic(), b""
    os.write(terminal, keys)
    while expected.replace(b" ", b"") not in unspaced(output):
        assert select.select([terminal], [], [], 30)[0], f"no {expected} in {output}"
        output += os.read(terminal, 65536)
    print(f"{time.monotonic() - started:.2f} s: {expected.decode()}")
    return unspaced(output)
