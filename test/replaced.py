#!/usr/bin/env python3
"""Stops the built program, $PROGRAM, partway through writing a batch, and then replaces its file."""
from pathlib import Path

from common import FILES, run

ANN, BO, CONVERTED = b"Ann001250\n", b"Bo 000999\n", b"Ann012500\n"
FILE, JOURNAL = Path("bills"), Path("bills.widen")
COMMANDS = [["status", "bills"], ["lookup", *FILES, "1"], ["convert", *FILES]]


def put(contents):
    """Makes a new file, which may well get the old one's inode number."""
    FILE.unlink(missing_ok=True)
    FILE.write_bytes(contents)


def stop_in_first_batch(count):
    """A limit on the file's size cuts the write short, in the middle of an amount."""
    JOURNAL.unlink(missing_ok=True)
    put(ANN * count)
    outcome = run("convert", *FILES, "--batch-bytes", str(count * 4), max_file_size=count * 9 + 5)
    assert outcome.returncode == 3 and b"Ann011250\n" in FILE.read_bytes(), outcome


for name, places in [("old", 2), ("new", 3)]:
    Path(name).write_text(f"id text 3\ndue amount 6 places={places}\nending=lf\n")

for count in [3000, 4_000_000]:
    stop_in_first_batch(count)
    half_converted, journal = FILE.read_bytes(), JOURNAL.read_bytes()
    for corrected in [ANN * (count - 1) + BO, half_converted[:-10] + BO]:
        put(corrected)
        for command in COMMANDS:
            outcome = run(*command)
            assert outcome.returncode == 1 and "doesn't match its journal" in outcome.stderr, outcome
        assert FILE.read_bytes() == corrected and JOURNAL.read_bytes() == journal

    put(half_converted)
    for command in COMMANDS:
        outcome = run(*command)
        assert outcome.returncode == 0, outcome
    assert FILE.read_bytes() == CONVERTED * count
