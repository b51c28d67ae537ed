#!/usr/bin/env python3
"""Fills the built server's 256 MB with each kind of change, and then reads a ship that it holds."""
import itertools
import random
import shutil

from harness import (
    LARGEST_VESSEL, MOST_CHANGES, SLOTS, Client, add_spares, expect_listing_soon, load_ship,
    reweigh_ship, running_server, send_until_full, timed,
)


def large_vessels():
    for n in itertools.count():
        yield f"CREATE large{n} {LARGEST_VESSEL}"
        yield f"LIMIT large{n} 1-1 5"


def full_vessels():
    """The vessels' tables grow in jumps, so memory doesn't fill evenly."""
    for n in itertools.count():
        yield f"CREATE full{n} 99 40 30 1000"
        for base, first in enumerate(range(0, len(SLOTS), MOST_CHANGES)):
            slots = enumerate(SLOTS[first:first + MOST_CHANGES], first)
            yield f"AMEND full{n} ann 1 {base} " + " + ".join(f"ADD C{i} {slot} 1 3" for i, slot in slots)


def read_alone(lines, rng):
    for version in [24, 23, 1, *rng.sample(range(24), 3)]:
        expect_listing_soon(f"ship {version}", version, lines[:version * MOST_CHANGES])

    # This reader has stopped sending, as one in a shell's pipeline has, so it can't be kept waiting.
    reader = Client()
    reader.socket.sendall(b"GET ship\n")
    reader.hang_up()
    assert reader.replies.read().splitlines()[1:] == lines


def fill_and_read(kind, rng):
    """Reads the ship at many levels on the way, and last when not even a small change fits."""
    lines, requests = load_ship(), kind()
    while True:
        count = rng.randrange(50, 150)
        if send_until_full(Client(), itertools.islice(requests, count)) < count:
            break
        expect_listing_soon("ship 24", 24, lines)

    add_spares(range(100_000))
    read_alone(lines, rng)


def main():
    rng = random.Random(1)
    for kind in [large_vessels, full_vessels, reweigh_ship]:
        shutil.rmtree("data", ignore_errors=True)
        with timed(f"filling memory with {kind.__name__}"), running_server(STET_MEMORY="256M"):
            fill_and_read(kind, rng)


main()
