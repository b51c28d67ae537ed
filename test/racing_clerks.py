#!/usr/bin/env python3
"""Checks that clerks who race on real sockets can't overload a stack."""
from concurrent.futures import ThreadPoolExecutor

from harness import Client, running_server


def race_for_one_stack():
    """Thirty clerks each retry until they get an answer, and the stack has room for just ten."""
    Client().expect("CREATE race 1 1 30 100000", "CREATED 0")

    def load(tier):
        clerk, base = Client(), 0
        while True:
            reply = clerk.ask(f"AMEND race clerk{tier} 1 {base} ADD C{tier} 1-1-{tier} 10000 none")
            if not reply.startswith("STALE"):
                return reply
            base = int(reply.split()[2])

    with ThreadPoolExecutor(30) as pool:
        replies = sorted(pool.map(load, range(1, 31)))

    accepted = sorted(f"ACCEPTED 1 {version}" for version in range(1, 11))
    assert replies == accepted + ["REFUSED 1 overweight 1-1 110000 100000"] * 20, replies


def main():
    with running_server():
        race_for_one_stack()


main()
