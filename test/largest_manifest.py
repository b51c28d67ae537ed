#!/usr/bin/env python3
"""Fills the largest vessel a container at a time, and reads it after restarts and on short memory."""
import random
from concurrent.futures import ThreadPoolExecutor

from harness import (
    HEAVIEST, LARGEST_VESSEL, SLOTS, TIERS, Client, check_after_kill_and_shutdown, fill_memory,
    running_server, timed,
)


def use_sample_table():
    clerk = Client()
    clerk.expect("CREATE sample 1 1 2 9", "CREATED 0")
    clerk.expect("AMEND sample ann 1 0 ADD A 1-1-1 1 5.1", "ACCEPTED 1 1")
    clerk.expect("AMEND sample ann 2 1 ADD B 1-1-2 1 3", "REFUSED 2 segregation 1-1-1 5.1")
    clerk.expect("GET " + "x" * (128 << 10), "ERR too_long")


def fill_largest_vessel(name):
    """Uses the longest names. Returns the lines that a GET should list."""
    planner = Client()
    planner.expect(f"CREATE {name} {LARGEST_VESSEL}", "CREATED 0")

    lines = []
    for base, slot in enumerate(SLOTS):
        container, cargo = f"{base:064}", f"{HEAVIEST // TIERS} 5.1"
        amendment = f"AMEND {name} {'c' * 64} {base} {base} ADD {container} {slot} {cargo}"
        planner.expect(amendment, f"ACCEPTED {base} {base + 1}")
        lines.append(f"{slot} {container} {cargo}")

    return lines


def read_back(name, lines):
    def read(version):
        assert Client().get(f"{name} {version}") == (version, lines[:version])

    with ThreadPoolExecutor(20) as pool:
        list(pool.map(read, range(len(lines) - 19, len(lines) + 1)))

    Client().expect(f"AMEND {name} ann 1 0 WEIGHT A 1", f"STALE 1 {len(lines)} {' '.join(SLOTS)}")


def read_in_a_crowd(name, lines):
    """There's memory for only a few of these listings at once, so they have to take turns."""
    expected = "".join(f"{line}\n" for line in lines)
    readers = [Client() for _ in range(30)]
    for reader in readers:
        reader.socket.sendall(f"GET {name}\n".encode())

    def read(reader):
        header = reader.replies.readline()
        assert header.startswith(f"MANIFEST {len(lines)} {len(lines)} "), header
        assert reader.replies.read(len(expected)) == expected, "a listing was cut short"

    with ThreadPoolExecutor(len(readers)) as pool:
        list(pool.map(read, readers))


def read_with_full_memory(name, lines):
    reader = Client()
    assert reader.get("sample") == (1, ["1-1-1 A 1 5.1"])

    # These replies are small, however large the manifest has become since.
    for version in [0, 1, 100]:
        assert reader.get(f"{name} {version}") == (version, lines[:version])
    reader.expect(f"GET {name} {len(lines) + 1}", f"ERR no_such_version {len(lines)}")

    # A clerk who is this far behind is told every slot.
    reader.expect(f"AMEND {name} ann 1 0 WEIGHT A 1", f"STALE 1 {len(lines)} {' '.join(SLOTS)}")

    # A reader who has stopped sending is told at once, and not after the 30 seconds' wait.
    reader.socket.sendall(f"GET {name}\n".encode())
    reader.hang_up()
    assert reader.replies.read(100) == "ERR busy\n"


def refuse_a_crowd_with_full_memory(name, lines):
    """Every clerk gets their whole refusal, however far behind they are and whoever else asks."""
    current, slots = len(lines), [f" {slot}" for slot in SLOTS]
    bases = [0, current - 1, current + 1] + random.Random(1).sample(range(current), 100)
    clerks = [Client() for _ in bases]

    def amend(clerk, base):
        expected = f"STALE {base} {current}" + "".join(slots[base:])
        clerk.expect(f"AMEND {name} ann {base} {base} WEIGHT A 1", expected)
        clerk.expect(f"AMEND {name} ann 1 {current} WEIGHT A 1", "REFUSED 1 no_such_container")

    with ThreadPoolExecutor(len(clerks)) as pool:
        list(pool.map(amend, clerks, bases))


def main():
    name = "m" * 64
    with running_server():
        use_sample_table()
        with timed("filling the largest vessel"):
            lines = fill_largest_vessel(name)

    check_after_kill_and_shutdown(lambda: read_back(name, lines))
    with timed("running short of memory"), running_server(STET_MEMORY="256M"):
        read_in_a_crowd(name, lines)
        spares = fill_memory()
        refuse_a_crowd_with_full_memory(name, lines)
        read_with_full_memory(name, lines)

    with timed(f"restarting with {spares} more manifests"), running_server():
        clerk = Client()
        for number in range(spares):
            clerk.expect(f"GET spare{number}", "MANIFEST 0 0")
        clerk.expect(f"GET spare{spares}", "ERR no_such_manifest")


main()
