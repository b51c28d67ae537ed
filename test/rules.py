#!/usr/bin/env python3
"""Checks that RULES is answered whole or with ERR busy, however full the built server's memory is."""
import socket
import time
from concurrent.futures import ThreadPoolExecutor

from harness import HEAVIEST, LARGEST_VESSEL, STACKS, Client, running_server, timed

READERS, REPEATS = 250, 3


def ask_in_a_crowd(name, whole):
    """Each reader sends several requests, and pauses before it reads. Returns how many got all."""
    readers = [Client(small_buffers=True) for _ in range(READERS)]
    for reader in readers:
        reader.socket.sendall(f"RULES {name}\n".encode() * REPEATS)
    time.sleep(3)

    def read(reader):
        reader.socket.shutdown(socket.SHUT_WR)  # This ends any wait for memory.
        replies = reader.replies.read()
        turned_away = [whole * answered + "ERR busy\n" for answered in range(REPEATS)]
        assert replies in [whole * REPEATS, *turned_away], f"cut short at {len(replies)} bytes"
        return replies == whole * REPEATS

    with ThreadPoolExecutor(len(readers)) as pool:
        return sum(pool.map(read, readers))


def add_manifests(planner, numbers):
    """Returns whether there was room for them all."""
    for number in numbers:
        reply = planner.ask(f"CREATE spare{number} {LARGEST_VESSEL}")
        if reply != "CREATED 0":
            assert reply == "ERR unavailable", reply
            return False

    return True


def main():
    with running_server(STET_MEMORY="64M"):
        planner = Client()
        planner.expect(f"CREATE largest {LARGEST_VESSEL}", "CREATED 0")
        planner.expect("CREATE small 99 40 30 0 " + " ".join(LARGEST_VESSEL.split()[4:104]), "CREATED 0")

        largest, small = planner.rules("largest"), planner.rules("small")
        limits = [f"{bay}-{row}={HEAVIEST}\n" for bay, row in STACKS]
        assert largest.startswith("RULES 99 40 30 0 3960 133\n" + "".join(limits) + "1.1 2.1\n")
        assert small.startswith("RULES 99 40 30 0 100 133\n" + "".join(limits[:100]) + "1.1 2.1\n")
        assert ask_in_a_crowd("largest", largest) > 0

        for first in range(0, 1000, 50):
            has_room = add_manifests(planner, range(first, first + 50))
            with timed(f"a crowd, with up to {first + 50} more manifests"):
                ask_in_a_crowd("largest", largest)
            if not has_room:
                break

        assert not has_room, "memory never filled"
        assert ask_in_a_crowd("small", small) == READERS
        planner.expect("RULES missing", "ERR no_such_manifest")


main()
