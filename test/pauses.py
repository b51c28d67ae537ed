#!/usr/bin/env python3
"""Checks that GET is answered whole or with ERR busy, whatever else takes the server's memory."""
import resource
import time

from harness import (
    MOST_CHANGES, Client, add_spares, ask_without_reading, count_whole_replies, listing, load_ship,
    running_server, timed,
)

FLOOD = 3000


def pause_at_each_level(lines):
    """Readers ask twice at once, for versions of several sizes, and memory fills as they pause."""
    for first in range(0, 100_000, 8000):
        readers = []
        for version in [24, 8, 1]:
            whole = listing(version, lines[:version * MOST_CHANGES])
            readers += [(r, whole) for r in ask_without_reading(f"GET ship {version}\n" * 2, 15)]

        added = add_spares(range(first, first + 8000))
        time.sleep(3)
        assert count_whole_replies(readers, repeats=2) > 0
        if added < 8000:
            return

    assert False, "memory never filled"


def flood_with_full_memory():
    readers = ask_without_reading("GET ship 0\n", FLOOD)
    assert count_whole_replies([(reader, "MANIFEST 0 0\n") for reader in readers]) > 0


def stall_through_a_flood(lines):
    """This reader stops partway, for almost as long as a reader may."""
    whole, [reader] = listing(24, lines), ask_without_reading("GET ship\n", 1)
    start = reader.replies.read(len(whole) // 3)
    resume_at = time.monotonic() + 29
    flood_with_full_memory()
    Client().expect("GET ship 0", "MANIFEST 0 0")
    time.sleep(max(resume_at - time.monotonic(), 0))
    assert start + reader.replies.read(len(whole) - len(start)) == whole


def main():
    most_files = resource.getrlimit(resource.RLIMIT_NOFILE)[1]
    resource.setrlimit(resource.RLIMIT_NOFILE, (min(most_files, 4 * FLOOD), most_files))
    with running_server(STET_MEMORY="256M"):
        lines = load_ship()
        with timed("pausing as memory fills"):
            pause_at_each_level(lines)

        add_spares(range(100_000, 200_000))
        with timed("stalling through a flood"):
            stall_through_a_flood(lines)


main()
