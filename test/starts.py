#!/usr/bin/env python3
"""Starts the built server on full data, with the memory that it was written under and with less."""
import itertools
import shutil

from harness import (
    MOST_CHANGES, SLOTS, Client, add_spares, amend_in_batches, running_server, send_until_full,
    starts_and_answers, stop, timed,
)

MEGABYTES = 64
ADDS = [f"ADD C{n} {slot} 1 none" for n, slot in enumerate(SLOTS)]


def small_manifests():
    add_spares(range(100_000, 200_000))


def long_history():
    assert amend_in_batches("ship", 0, ADDS[:1]) == 1
    changes = " + ".join(["WEIGHT C0 2"] * MOST_CHANGES)
    send_until_full(Client(), (f"AMEND ship ann 1 {base} {changes}" for base in itertools.count(1)))


def late_growth():
    """These vessels outgrow their tables once memory is short, when a table grows only a little.

    But they're loaded first, while it doubles, so loading takes more memory than writing did.
    """
    names = ["ship", "second", "third"]
    for name in names[1:]:
        Client().expect(f"CREATE {name} 99 40 30 1000", "CREATED 0")
    for name in names:
        assert amend_in_batches(name, 0, ADDS[:32_000]) == 32

    assert add_spares(range(100_000, 102_500)) == 2500
    for name in names:
        assert amend_in_batches(name, 32, ADDS[32_000:33_000]) == 33


def contents(spares):
    reader = Client()
    return [reader.ask("GET ship 1000000"), *(reader.ask(f"GET spare{n}") for n in range(spares + 100))]


def fill_and_restart(fill):
    limit = f"{MEGABYTES}M"
    with running_server(STET_MEMORY=limit):
        Client().expect("CREATE ship 99 40 30 1000", "CREATED 0")
        fill()
        spares = add_spares(range(100_000))
        saved = contents(spares)

    # Each of these starts on what the kill left.
    shutil.copytree("data", "killed")
    for megabytes in [*range(MEGABYTES, MEGABYTES - 16, -2), 16]:
        shutil.rmtree("data")
        shutil.copytree("killed", "data")
        assert starts_and_answers(f"{megabytes}M") or megabytes < MEGABYTES

    for _ in range(2):
        with running_server(STET_MEMORY=limit) as server:
            assert contents(spares) == saved
            stop(server)


def main():
    for fill in [small_manifests, long_history, late_growth]:
        with timed(fill.__name__):
            fill_and_restart(fill)
        for folder in ["data", "killed"]:
            shutil.rmtree(folder)


main()
