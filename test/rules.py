#!/usr/bin/env python3
"""Checks that RULES is answered whole or with ERR busy, however full the built server's memory is."""
import time

from harness import (
    HEAVIEST, LARGEST_VESSEL, STACKS, Client, add_large_spares, ask_without_reading,
    count_whole_replies, running_server, timed,
)

READERS, REPEATS = 250, 3


def ask_in_a_crowd(name, whole):
    """Each reader sends several requests, and pauses before it reads. Returns how many got all."""
    readers = ask_without_reading(f"RULES {name}\n" * REPEATS, READERS)
    time.sleep(3)
    return count_whole_replies([(reader, whole) for reader in readers], REPEATS, hang_up=True)


def main():
    with running_server(STET_MEMORY="64M"):
        planner = Client()
        planner.expect(f"CREATE largest {LARGEST_VESSEL}", "CREATED 0")
        planner.expect("CREATE small 99 40 30 0 " + " ".join(LARGEST_VESSEL.split()[4:104]), "CREATED 0")

        largest, small = planner.rules("largest"), planner.rules("small")
        limits = [f"{stack}={HEAVIEST}\n" for stack in STACKS]
        assert largest.startswith("RULES 99 40 30 0 3960 133\n" + "".join(limits) + "1.1 2.1\n")
        assert small.startswith("RULES 99 40 30 0 100 133\n" + "".join(limits[:100]) + "1.1 2.1\n")
        assert ask_in_a_crowd("largest", largest) > 0

        for first in range(0, 1000, 50):
            has_room = add_large_spares(planner, range(first, first + 50)) == 50
            with timed(f"a crowd, with up to {first + 50} more manifests"):
                ask_in_a_crowd("largest", largest)
            if not has_room:
                break

        assert not has_room, "memory never filled"
        assert ask_in_a_crowd("small", small) == READERS
        planner.expect("RULES missing", "ERR no_such_manifest")


main()
