#!/usr/bin/env python3
"""Runs the built program, $PROGRAM, on files with several kinds of record.

What's expected is worked out here, by arithmetic. Small files have random layouts. A large one is
killed again and again, and has 2 million records, or as many blocks of 10,000 as an argument says.
"""
import os
import random
import sys
from pathlib import Path

from common import FILES, convert_with_kills, run

BLOCKS = int(sys.argv[1]) if len(sys.argv) > 1 else 200
PLACES = 6  # Values are counted in millionths.


def shown(value, places):
    whole, fraction = divmod(abs(value), 10**PLACES)
    decimals = f"{fraction:0{PLACES}}".rstrip("0").ljust(places, "0")
    return f"{'-' * (value < 0)}{whole}.{decimals}".rstrip(".")


class Kind:
    """A tag, an amount and a filler. Each pair is for the old layout and the new."""

    def __init__(self, name, tag, sizes, places, option=""):
        self.name, self.tag, self.sizes, self.option = name, tag, sizes, option
        self.places = (places, random.randint(places, PLACES))

    def layout(self, side):
        return (
            f"[{self.name} {self.tag}]\n"
            f"due amount 50 places={self.places[side]} sign=floating {self.option}\n"
            f"filler text {self.sizes[side] - 50 - len(self.tag)}\n"
        )

    def record(self, value, side):
        due = " " * 50 if value is None else f"{value // 10 ** (PLACES - self.places[side]):050}"
        return (self.tag + due).ljust(self.sizes[0], "x").ljust(self.sizes[side])

    def random_value(self):
        limit = 10 ** random.randint(0, 30)
        value = random.randint(-limit, limit) * 10 ** (PLACES - self.places[0])
        return random.choice([None, value, value])


def random_sizes(spread):
    size = 54 + random.randrange(spread)
    return size, size + random.choice([0, 1, spread])


class Billing:
    """A header that sums, a block of records that's repeated, and a trailer that counts."""

    def __init__(self, per_block, blocks):
        sizes = random_sizes(5)
        tags = random.choice([[""], ["B"], ["B", "RA", "RB"], ["0", "-", "]]]"]])
        body = [Kind(f"k{at}", tag, sizes, random.randint(0, 3)) for at, tag in enumerate(tags)]
        self.block = [(kind, kind.random_value()) for kind in random.choices(body, k=per_block)]
        self.blocks, self.count = blocks, per_block * blocks + 2

        summed, counted = (random.sample(body, random.randint(1, len(body))) for _ in range(2))
        sums = "sums=" + ",".join(f"{kind.name}.due" for kind in summed)
        counts = "counts=header," + ",".join(kind.name for kind in counted)
        self.header = Kind("header", random.choice(["", "B"]), random_sizes(9000), 4, sums)
        self.trailer = Kind("trailer", random.choice(["", "R"]), random_sizes(9000), 1, counts)
        self.kinds = [self.header, *body, self.trailer]
        self.sum = blocks * sum(value or 0 for kind, value in self.block if kind in summed)
        self.number = (1 + blocks * sum(kind in counted for kind, _ in self.block)) * 10**PLACES

    def pieces(self, side):
        block = "".join(kind.record(value, side) for kind, value in self.block)
        first, last = self.header.record(self.sum, side), self.trailer.record(self.number, side)
        return [first, *[block] * self.blocks, last]

    def write(self):
        for side, name in enumerate(["old", "new"]):
            Path(name).write_text("".join(kind.layout(side) for kind in self.kinds))
        with open("bills", "w") as file:
            file.writelines(self.pieces(0))

    def state_sum(self, value):
        with open("bills", "r+") as file:
            file.write(self.header.record(value, 0))

    def expect_file(self, side):
        with open("bills") as file:
            assert all(file.read(len(piece)) == piece for piece in self.pieces(side))
            assert file.read() == ""

        growth = sum(map(len, self.pieces(1))) - os.path.getsize("bills")
        unit = "byte" if growth == 1 else "bytes"
        outcome = run("check", "bills", ["old", "new"][side], "new")
        assert outcome.stdout.splitlines() == [
            f"{self.count:,} records can be converted, and the file will grow by {growth:,} {unit}",
            f"header.due agrees: {shown(self.sum, self.header.places[side])}",
            f"trailer.due agrees: {shown(self.number, self.trailer.places[side])}",
        ], outcome

    def expect_lookups_at_both_ends(self):
        assert run("lookup", *FILES, "1").stdout == self.header.record(self.sum, 1)
        assert run("lookup", *FILES, str(self.count)).stdout == self.trailer.record(self.number, 1)


def has_new_count(before, now):
    return now != before and "converted" in now


def try_billing(billing, batch_bytes):
    billing.write()
    wrong = billing.sum + random.choice([-1, 1]) * 10 ** random.randint(2, 44)
    billing.state_sum(wrong)
    outcome = run("convert", *FILES)
    message = f"header.due says {shown(wrong, 4)}, and the records come to {shown(billing.sum, 4)}\n"
    assert (outcome.returncode, outcome.stdout) == (1, "") and message in outcome.stderr, outcome

    billing.state_sum(billing.sum)
    billing.expect_file(0)
    kills = convert_with_kills(batch_bytes, has_new_count, billing.expect_lookups_at_both_ends)
    os.remove("bills.widen")
    billing.expect_file(1)
    return kills


random.seed(1)
for _ in range(60):
    try_billing(Billing(random.randint(0, 8), 1), random.choice([1, 200, 20_000]))

large = Billing(10_000, BLOCKS)
kills = try_billing(large, BLOCKS * 20_000)
assert kills > 0
print(f"{large.count} records survived {kills} kills")
