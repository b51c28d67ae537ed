"""Starts the built server and talks to it, for the scripts beside this file.

They're run in an empty folder, with the program's path in PROGRAM and a free port in PORT.
"""
import itertools
import os
import socket
import subprocess
import time
from concurrent.futures import ThreadPoolExecutor
from contextlib import contextmanager
from pathlib import Path

PORT = int(os.environ["PORT"])
TABLE = Path(__file__).resolve().parent.parent / "segregation.sample.txt"
BAYS, ROWS, TIERS = 99, 40, 30
HEAVIEST = 1_000_000_000
MOST_CHANGES = 1000
STACKS = [f"{bay}-{row}" for bay in range(1, BAYS + 1) for row in range(1, ROWS + 1)]
SLOTS = [f"{stack}-{tier}" for stack in STACKS for tier in range(1, TIERS + 1)]
LARGEST_VESSEL = f"{BAYS} {ROWS} {TIERS} 0 " + " ".join(f"{stack}={HEAVIEST}" for stack in STACKS)
SHIP_SLOTS = [f"{b}-{r}-{t}" for b in range(1, 51) for r in range(1, 25) for t in range(1, 21)]


# Starting and stopping

@contextmanager
def launched_server(settings, log=None):
    flags = ["--listen", f"127.0.0.1:{PORT}", "--data", "data", "--segregation", TABLE]
    command = [os.environ["PROGRAM"], *flags]
    server = subprocess.Popen(command, stdout=subprocess.PIPE, stderr=log, env={**os.environ, **settings})
    try:
        yield server
    finally:
        server.kill()
        server.wait()


@contextmanager
def running_server(**settings):
    with launched_server(settings) as server:
        assert server.stdout.readline().startswith(b"listening"), "the server didn't start"
        yield server


def stop(server):
    server.terminate()
    assert server.wait(30) == 0, "the server didn't stop cleanly"


def check_after_kill_and_shutdown(check):
    """Call this after leaving running_server, which kills the server. It's started twice more."""
    for last_stop in ["a kill", "a shutdown"]:
        with timed(f"starting, reading and stopping after {last_stop}"), running_server() as server:
            check()
            stop(server)


def starts_and_answers(memory):
    """Returns False if the server says that it needs more memory. Else it has to answer."""
    with open("start.log", "w") as log, launched_server({"STET_MEMORY": memory}, log) as server:
        if server.stdout.readline().startswith(b"listening"):
            Client().expect("GET ship 0", "MANIFEST 0 0")
            return True

        assert server.wait(30) == 2 and "needs more memory" in Path("start.log").read_text()
        return False


@contextmanager
def timed(label):
    start = time.monotonic()
    yield
    print(f"{label}: {time.monotonic() - start:.2f} s", flush=True)


# Talking to it

class Client:
    def __init__(self, small_buffers=False):
        self.socket = socket.socket()
        self.socket.settimeout(60)
        if small_buffers:  # as on a real network, where the kernel won't hold a whole large reply
            self.socket.setsockopt(socket.SOL_SOCKET, socket.SO_RCVBUF, 8192)
            self.socket.setsockopt(socket.IPPROTO_TCP, socket.TCP_MAXSEG, 1400)
        self.socket.connect(("127.0.0.1", PORT))
        self.replies = self.socket.makefile("r")

    def ask(self, request):
        self.socket.sendall(f"{request}\n".encode())
        return self.replies.readline().rstrip("\n")

    def expect(self, request, expected):
        reply = self.ask(request)
        assert reply == expected, f"{request[:200]}: {reply[:200]}"

    def hang_up(self):
        """Stops sending. Replies can still be read."""
        self.socket.shutdown(socket.SHUT_WR)

    def rules(self, name):
        """Returns the whole reply."""
        header = self.ask(f"RULES {name}")
        assert header.startswith("RULES "), header
        count = sum(map(int, header.split()[5:]))
        return f"{header}\n" + "".join(self.replies.readline() for _ in range(count))

    def get(self, arguments):
        """Returns the version and the containers' lines."""
        header = self.ask(f"GET {arguments}").split()
        assert header[:1] == ["MANIFEST"], header
        return int(header[1]), [self.replies.readline().rstrip("\n") for _ in range(int(header[2]))]


def amend_in_batches(name, base, changes):
    """Each amendment's number is the version that it makes. Returns the last."""
    clerk = Client()
    for first in range(0, len(changes), MOST_CHANGES):
        batch = " + ".join(changes[first:first + MOST_CHANGES])
        clerk.expect(f"AMEND {name} ann {base + 1} {base} {batch}", f"ACCEPTED {base + 1} {base + 1}")
        base += 1

    return base


def load_ship():
    """Loads 24,000 containers with the longest ids, as 24 versions. Returns a GET's lines."""
    Client().expect("CREATE ship 50 24 20 1000000", "CREATED 0")
    adds = [f"ADD {n:064} {slot} 20000 none" for n, slot in enumerate(SHIP_SLOTS)]
    assert amend_in_batches("ship", 0, adds) == 24
    return [f"{slot} {n:064} 20000 none" for n, slot in enumerate(SHIP_SLOTS)]


# Filling its memory

def confirmation(request):
    """The reply to a change that's carried out."""
    command, _name, *words = request.split(maxsplit=5)
    if command == "AMEND":
        _clerk, number, base, _changes = words
        return f"ACCEPTED {number} {int(base) + 1}"

    return "CREATED 0" if command == "CREATE" else f"LIMITED {words[0]} {words[1]}"


def send_until_full(client, requests):
    """Sends changes until one gets ERR unavailable. Returns how many were carried out."""
    count = 0
    for request in requests:
        reply = client.ask(request)
        if reply == "ERR unavailable":
            break
        assert reply == confirmation(request), f"{request[:200]}: {reply}"
        count += 1

    return count


def add_large_spares(planner, numbers):
    """Creates manifests for the largest vessel. Returns how many there was room for."""
    return send_until_full(planner, (f"CREATE spare{n} {LARGEST_VESSEL}" for n in numbers))


def fill_memory():
    """Creates large manifests until there's no room. Returns how many were confirmed."""
    planner = Client()
    count = add_large_spares(planner, range(5000))
    assert 0 < count < 5000, count
    planner.expect(f"GET spare{count}", "ERR no_such_manifest")
    return count


def add_spares(numbers, planners=16):
    """Creates small manifests, several at once. Returns how many there was room for."""
    def work(first):
        requests = (f"CREATE spare{n} 20 8 6 120000" for n in numbers[first::planners])
        return send_until_full(Client(), requests)

    with ThreadPoolExecutor(planners) as pool:
        return sum(pool.map(work, range(planners)))


def reweigh_ship():
    """Yields amendments of what load_ship loaded, without end. Each leaves its listing as it was."""
    changes = " + ".join(f"WEIGHT {n:064} 20000" for n in range(MOST_CHANGES))
    return (f"AMEND ship ann 1 {base} {changes}" for base in itertools.count(24))


# Reading, alone and in crowds

def expect_listing_soon(arguments, version, lines):
    start = time.monotonic()
    assert Client().get(arguments) == (version, lines), f"GET {arguments} reads differently"
    assert time.monotonic() - start < 10, f"GET {arguments} had to wait"


def ask_without_reading(request, count):
    readers = [Client(small_buffers=True) for _ in range(count)]
    time.sleep(0.3)  # Once they've all been accepted, their requests compete for memory.
    for reader in readers:
        reader.socket.sendall(request.encode())

    return readers


def count_whole_replies(readers, repeats=1, hang_up=False):
    """Takes pairs of a reader and their whole reply. Each must get that, or just ERR busy.

    With hang_up, each first stops sending, which ends any wait for memory, and must get nothing more.
    """
    def read(reader, whole):
        if hang_up:
            reader.hang_up()
        for _ in range(repeats):
            reply = reader.replies.read(len(whole))
            if reply == "ERR busy\n":
                return False
            assert reply == whole, f"cut short at {len(reply)} bytes"

        assert not hang_up or reader.replies.read() == "", "something followed the last reply"
        return True

    with ThreadPoolExecutor(min(len(readers), 250)) as pool:
        return sum(pool.map(read, *zip(*readers)))


def listing(version, lines):
    """The reply to a GET of a version that amend_in_batches made."""
    return "".join(f"{line}\n" for line in [f"MANIFEST {version} {len(lines)} ann {version}", *lines])
