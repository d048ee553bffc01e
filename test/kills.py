#!/usr/bin/env python3
"""Converts a large file with the built program, $PROGRAM, and kills it again and again.

Lookups run all the while. What's expected is worked out here, by arithmetic. The file has 2 million
records, or as many blocks of 10,000 as an argument says.
"""
import errno
import os
import random
import subprocess
import sys
import threading
from concurrent.futures import ThreadPoolExecutor
from pathlib import Path

from common import FILES, PROGRAM, convert_with_kills, run, status

BLOCKS = int(sys.argv[1]) if len(sys.argv) > 1 else 200
PER_BLOCK = 10_000
COUNT = BLOCKS * PER_BLOCK
MODE = 0o762

OLD_LAYOUT = """
account text 12
name    text 20
energy  amount 8
due     amount 9 places=2 sign=floating
ending=lf
"""
NEW_LAYOUT = """
account text 12
name    text 24
energy  amount 11 places=1 pad=spaces
due     amount 15 places=4 point=dot sign=trailing
ending=lf
"""


def make_record(index):
    """Returns both forms of a record. The stars stand for the number of its block."""
    energy = random.randrange(10 ** random.randint(1, 8))
    cents = random.choice([1, -1]) * random.randrange(10 ** random.randint(1, 8))
    account, name = f"*******{index:05}", f"Customer {random.randrange(10**9)}"
    due = f"{abs(cents) // 100:09}.{abs(cents) % 100:02}00{'-' if cents < 0 else '+'}"
    return f"{account}{name:20}{energy:08}{cents:09}\n", f"{account}{name:24}{energy * 10:11}{due}\n"


random.seed(1)
OLD_RECORDS, NEW_RECORDS = zip(*(make_record(index) for index in range(PER_BLOCK)))
OLD_BLOCK, NEW_BLOCK = "".join(OLD_RECORDS).encode(), "".join(NEW_RECORDS).encode()


def numbered(template, block):
    return template.replace(b"*******", b"%07d" % block)


def new_record(index):
    return numbered(NEW_RECORDS[index % PER_BLOCK].encode(), index // PER_BLOCK).decode()


def write_files():
    Path("old").write_text(OLD_LAYOUT)
    Path("new").write_text(NEW_LAYOUT)
    with open("bills", "wb") as file:
        for block in range(BLOCKS):
            file.write(numbered(OLD_BLOCK, block))
    os.chmod("bills", MODE)


def expect_file(template):
    with open("bills", "rb") as file:
        for block in range(BLOCKS):
            assert file.read(len(template)) == numbered(template, block), f"block {block} differs"
        assert file.read() == b""


def current_mode():
    return os.stat("bills").st_mode & 0o7777


def is_marked():
    """A second name has no journal beside it, so it shows the mark as renaming the file would."""
    os.symlink("bills", "alias")
    outcome = run("status", "alias")
    os.remove("alias")
    return "alias.widen is missing" in outcome.stderr


def keeps_marks():
    try:
        os.setxattr("new", "user.test", b"yes")
    except OSError as error:
        if error.errno != errno.ENOTSUP:
            raise
        return False
    return True


def expect_refusal(message, **options):
    outcome = run("convert", *FILES, **options)
    assert outcome.returncode == 1 and message in outcome.stderr, outcome
    assert sorted(os.listdir(".")) == sorted(FILES)
    assert current_mode() == MODE and not is_marked()


def set_last_digit(digit):
    with open("bills", "r+b") as file:
        file.seek(-2, os.SEEK_END)
        file.write(digit)


def converted_count(status_line):
    words = status_line.replace(",", "").split()
    return int(words[1]) if words[1].isdigit() else 0


def has_advanced(before, now):
    return converted_count(now) >= converted_count(before) + COUNT // 25


def expect_protection_if_half_converted():
    if 0 < converted_count(status()) < COUNT:
        assert current_mode() == 0o540 and is_marked() == keeps_marks()


def look_up_until(stop):
    while not stop.is_set():
        # Half of the lookups aim at the records that are moving.
        moving = max(COUNT - converted_count(status()) - random.randrange(1, 100_000), 0)
        for index in (moving, random.randrange(COUNT)):
            outcome = run("lookup", *FILES, str(index + 1))
            assert outcome.stdout == new_record(index), outcome


def test_refusals_change_nothing():
    # No energy has a sign, so under this layout each record that the check visits is a misfit.
    Path("old").write_text(OLD_LAYOUT.replace("amount 8", "amount 8 sign=leading"))
    expect_refusal(f"widen: {COUNT:,} records can't be converted")
    Path("old").write_text(OLD_LAYOUT)

    set_last_digit(b"x")
    expect_refusal(f"record {COUNT}: due")
    set_last_digit(OLD_BLOCK[-2:-1])

    expect_refusal("the space can't be reserved", max_file_size=BLOCKS * len(NEW_BLOCK) - 1)
    expect_file(OLD_BLOCK)


def test_conversion_survives_kills():
    stop = threading.Event()
    lookups = ThreadPoolExecutor().submit(look_up_until, stop)
    try:
        kills = convert_with_kills(1_000_000, has_advanced, expect_protection_if_half_converted)
    finally:
        stop.set()

    lookups.result()
    assert kills > 0
    expect_file(NEW_BLOCK)
    assert current_mode() == MODE and not is_marked()
    assert os.path.getsize("bills.widen") == 8192
    print(f"{COUNT} records survived {kills} kills")


def test_removing_the_journal_can_be_repeated():
    # The first run can't print its line, so it fails just after the removal, as if it were killed.
    with open("/dev/full", "w") as full:
        removal = subprocess.run([PROGRAM, "convert", *FILES, "--remove-journal"], stdout=full)
    assert removal.returncode == 3 and sorted(os.listdir(".")) == sorted(FILES)
    if keeps_marks():
        assert run("convert", *FILES, "--remove-journal").stdout == f"{COUNT:,} records converted\n"
        assert run("lookup", *FILES, str(COUNT)).stdout == new_record(COUNT - 1)

    expect_file(NEW_BLOCK)
    assert current_mode() == MODE and status() == "not begun\n"


# The file is large, so each test goes on with what the last one left.
write_files()
test_refusals_change_nothing()
test_conversion_survives_kills()
test_removing_the_journal_can_be_repeated()
