#!/usr/bin/env python3
"""Changes every limit of the largest vessel through the built server, with the vessel full."""
from concurrent.futures import ThreadPoolExecutor

from harness import (
    HEAVIEST, SLOTS, STACKS, TIERS, Client, amend_in_batches, check_after_kill_and_shutdown,
    fill_memory, running_server, timed,
)

NAME, OFFICERS = "m" * 64, 20
HEAVY = HEAVIEST // TIERS
LAST_LIMITS = {stack: TIERS + n for n, stack in enumerate(STACKS)}


def set_limits(limits):
    """Several officers at once each take a share of the stacks."""
    def work(first):
        officer = Client()
        for stack in STACKS[first::OFFICERS]:
            officer.expect(f"LIMIT {NAME} {stack} {limits[stack]}", f"LIMITED {stack} {limits[stack]}")

    with ThreadPoolExecutor(OFFICERS) as pool:
        list(pool.map(work, range(OFFICERS)))


def load_and_lighten():
    """Version 119 is too heavy for both the limits that the vessel starts with and its last."""
    clerk = Client()
    clerk.expect(f"CREATE {NAME} 99 40 30 0", "CREATED 0")
    set_limits(dict.fromkeys(STACKS, HEAVIEST))
    base = amend_in_batches(NAME, 0, [f"ADD C{n} {slot} {HEAVY} none" for n, slot in enumerate(SLOTS)])
    clerk.expect(f"LIMIT {NAME} 99-40 {TIERS}", f"ERR overweight 99-40 {HEAVY * TIERS} {TIERS}")
    assert amend_in_batches(NAME, base, [f"WEIGHT C{n} 1" for n in range(len(SLOTS))]) == 238
    with timed("lowering every limit"):
        set_limits(LAST_LIMITS)


def read_back():
    reader = Client()
    limits = "".join(f"{stack}={kilos}\n" for stack, kilos in LAST_LIMITS.items())
    assert reader.rules(NAME).startswith(f"RULES 99 40 30 0 3960 133\n{limits}1.1 2.1\n")
    for version, weight in [(119, HEAVY), (238, 1)]:
        lines = [f"{slot} C{n} {weight} none" for n, slot in enumerate(SLOTS)]
        assert reader.get(f"{NAME} {version}") == (version, lines)
    reader.expect(f"AMEND {NAME} ann 1 238 WEIGHT C0 2", f"REFUSED 1 overweight 1-1 {TIERS + 1} {TIERS}")


def try_with_full_memory():
    """A manifest's first LIMIT copies its limits, so a few of these use up what room is left."""
    officer = Client()

    # A RULES this large would get ERR busy, but a refusal shows the limit too.
    def expect_limit(number, kilos):
        changes = f"ADD A 1-1-1 1 none + ADD B 1-1-2 {HEAVIEST} none"
        refusal = f"REFUSED 1 overweight 1-1 {HEAVIEST + 1} {kilos} for B"
        officer.expect(f"AMEND spare{number} ann 1 0 {changes}", refusal)

    for number in range(fill_memory()):
        reply = officer.ask(f"LIMIT spare{number} 1-1 5")
        if reply != "LIMITED 1-1 5":
            break
        expect_limit(number, 5)

    assert reply == "ERR unavailable", reply
    expect_limit(number, HEAVIEST)


def main():
    with running_server():
        load_and_lighten()
        read_back()

    check_after_kill_and_shutdown(read_back)
    with timed("running short of memory"), running_server(STET_MEMORY="128M"):
        try_with_full_memory()


main()
