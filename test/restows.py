#!/usr/bin/env python3
"""Sends the built server the largest amendments, on the largest vessel."""
import time
from concurrent.futures import ThreadPoolExecutor

from harness import (
    HEAVIEST, LARGEST_VESSEL, MOST_CHANGES, SLOTS, TIERS, Client, amend_in_batches,
    check_after_kill_and_shutdown, fill_memory, running_server, timed,
)

LINES = [f"{slot} C{n} 1 none" for n, slot in enumerate(SLOTS)]


def fill_and_empty():
    Client().expect("CREATE big 99 40 30 1000000", "CREATED 0")
    adds = [f"ADD C{n} {slot} 1 none" for n, slot in enumerate(SLOTS)]
    assert amend_in_batches("big", 0, adds) == 119
    assert amend_in_batches("big", 119, [f"REMOVE C{n}" for n in range(len(SLOTS))]) == 238


def read_full_and_empty():
    reader = Client()
    reader.expect("GET big", "MANIFEST 238 0 ann 238")
    reader.expect("GET big 119", "MANIFEST 119 118800 ann 119")
    assert [reader.replies.readline().rstrip("\n") for _ in LINES] == LINES
    assert reader.get("big 200") == (200, LINES[81_000:])
    reader.expect("AMEND big bob 1 119 REMOVE C0", f"STALE 1 238 {' '.join(SLOTS)}")


def restow_a_full_vessel():
    """Uses the longest names, and containers from all over the vessel."""
    name, clerk = "m" * 64, Client()
    clerk.expect(f"CREATE {name} {LARGEST_VESSEL}", "CREATED 0")
    cargo = f"{HEAVIEST // TIERS} none"
    base = amend_in_batches(name, 0, [f"ADD {n:064} {slot} {cargo}" for n, slot in enumerate(SLOTS)])

    def expect_soon(changes, reply):
        start = time.monotonic()
        clerk.expect(f"AMEND {name} {'c' * 64} 1 {base} {' + '.join(changes)}", reply)
        elapsed = time.monotonic() - start
        print(f"{len(changes)} changes, {reply.split()[0]}: {elapsed:.3f} s", flush=True)
        assert elapsed < 1

    # Each takes the next one's slot, and the last takes the first's.
    ring = [n * 118 for n in range(MOST_CHANGES)]
    moves = [f"MOVE {n:064} {SLOTS[to]}" for n, to in zip(ring, ring[1:] + ring[:1])]
    last = f"{ring[-1]:064}"
    expect_soon(moves[:-1] + [f"MOVE {last} 1-1-2"], f"REFUSED 1 occupied 1-1-2 {1:064} for {last}")
    expect_soon(moves, f"ACCEPTED 1 {base + 1}")
    expect_soon(moves, f"STALE 1 {base + 1} " + " ".join(SLOTS[n] for n in ring))
    assert clerk.get(name)[1][0] == f"1-1-1 {last} {cargo}"

    # This is the longest line that 1,000 changes can need.
    base += 1
    longest = [f"ADD {last} 99-40-30 {HEAVIEST} none"] * MOST_CHANGES
    expect_soon(longest, f"REFUSED 1 already_aboard 1-1-1 for {last}")


def read_small_versions_with_full_memory():
    """These versions are small, and mustn't need the room that the manifest took before them."""
    assert amend_in_batches("big", 238, ["ADD A 1-1-1 1 none"]) == 239
    fill_memory()
    readers = [Client() for _ in range(100)]

    def read(reader):
        assert reader.get("big 238") == (238, [])
        assert reader.get("big") == (239, ["1-1-1 A 1 none"])

    with ThreadPoolExecutor(len(readers)) as pool:
        list(pool.map(read, readers))


def main():
    with running_server():
        with timed("filling and emptying the largest vessel"):
            fill_and_empty()
        read_full_and_empty()
        restow_a_full_vessel()

    check_after_kill_and_shutdown(read_full_and_empty)
    with timed("running short of memory"), running_server(STET_MEMORY="128M"):
        read_small_versions_with_full_memory()


main()
