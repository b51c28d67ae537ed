#!/usr/bin/env python3
"""Checks that the built server takes eight connections for each MB, and turns the next away."""
from harness import Client, running_server

MEGABYTES = 64


def expect_answer(client):
    client.expect("GET v", "ERR no_such_manifest")


def main():
    with running_server(STET_MEMORY=f"{MEGABYTES}M"):
        clients = []
        for _ in range(8 * MEGABYTES):
            clients.append(Client())
            expect_answer(clients[-1])

        assert Client().replies.read() == "ERR busy\n"
        for client in clients:
            expect_answer(client)

        for client in clients:
            client.hang_up()
            assert client.replies.read() == ""
        expect_answer(Client())


main()
