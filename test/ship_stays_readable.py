#!/usr/bin/env python3
"""Reads a ship of 24,000 containers from the built server, as small manifests fill its 256 MB."""
import itertools
import time

from harness import (
    Client, add_spares, ask_without_reading, count_whole_replies, expect_listing_soon, listing,
    load_ship, reweigh_ship, running_server, send_until_full, starts_and_answers, stop, timed,
)


def read_after_a_pause(lines):
    readers = ask_without_reading("GET ship\n", 20)
    time.sleep(8)
    whole = listing(24, lines)
    assert count_whole_replies([(reader, whole) for reader in readers]) > 0


def fill_and_reweigh():
    """Returns the ship's version."""
    assert 5000 <= add_spares(range(20_000, 100_000)) < 80_000
    return 24 + send_until_full(Client(), itertools.islice(reweigh_ship(), 100))


def read_alone(version, lines):
    expect_listing_soon("ship", version, lines)
    expect_listing_soon("ship 24", 24, lines)


def main():
    with timed("loading and pausing"), running_server(STET_MEMORY="256M") as server:
        lines = load_ship()
        assert add_spares(range(20_000)) == 20_000
        read_after_a_pause(lines)
        stop(server)

    with timed("starting with too little memory"):
        assert not starts_and_answers("64M")
        starts_and_answers("128M")

    with timed("filling memory"), running_server(STET_MEMORY="256M") as server:
        read_alone(24, lines)
        version = fill_and_reweigh()
        read_alone(version, lines)
        stop(server)

    with timed("starting with memory full"), running_server(STET_MEMORY="256M"):
        read_alone(version, lines)


main()
