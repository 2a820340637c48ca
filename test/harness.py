"""Starts the built server and talks to it. PROGRAM is its path, and PORT is a free port."""
import os
import socket
import subprocess
import time
from concurrent.futures import ThreadPoolExecutor
from contextlib import contextmanager

PORT = int(os.environ["PORT"])

# How many batches `record` sends at a time.
WRITERS = 32


class Client:
    def __init__(self, machine=1):
        """Each machine is a loopback address. The server shares its searching among those."""
        source = (f"127.0.0.{machine}", 0)
        self.socket = socket.create_connection(("127.0.0.1", PORT), 600, source)
        self.file = self.socket.makefile("rw")

    def close(self):
        self.file.close()
        self.socket.close()

    def write(self, request):
        self.file.write(request + "\n")
        self.file.flush()

    def send(self, request):
        self.write(request)
        return self.receive()

    def receive(self):
        return self.file.readline().strip()

    def ok(self, request):
        """Sends a request whose reply has to be a plain OK."""
        self.all_ok([request])

    def listing(self, request):
        """Sends a request that has to succeed with a listing, and returns its lines."""
        reply = self.send(request)
        assert reply.startswith("OK "), f"{request[:80]}: {reply}"
        return [self.receive() for _ in range(int(reply.split()[1]))]

    def all_ok(self, requests):
        """Sends requests without waiting for their replies, which all have to be a plain OK."""
        self.write("\n".join(requests))
        for request in requests:
            assert (reply := self.receive()) == "OK", f"{request[:80]}: {reply}"

    def choose_best(self, wall, scope=""):
        [offer] = self.listing(f"FETCH {wall} 1 {scope}")
        return self.send(f"CHOOSE {wall} {' '.join(offer.split()[:3])}")


def joiner_with_wall(wall):
    """Returns a new client, whose draft has that wall under the name w."""
    client = Client()
    client.ok("BEGIN trial")
    client.ok(f"WALL w {wall}")
    return client


def at_once(work, items):
    with ThreadPoolExecutor(len(items)) as pool:
        return list(pool.map(work, items))


def record(batches):
    """Sends each batch of writes on a connection of its own."""

    def send(batch):
        client = Client()
        client.all_ok(list(batch))
        client.close()

    with ThreadPoolExecutor(WRITERS) as pool:
        list(pool.map(send, batches))


@contextmanager
def timed(what):
    start = time.monotonic()
    yield
    print(f"{what}: {time.monotonic() - start:.2f} s", flush=True)


@contextmanager
def running_server(*options, **settings):
    command = [os.environ["PROGRAM"], "--listen", f"127.0.0.1:{PORT}", *options]
    server = subprocess.Popen(command, stdout=subprocess.PIPE, env={**os.environ, **settings})
    try:
        with timed("start"):
            assert server.stdout.readline(), "the server didn't start"
        yield
        server.terminate()
        assert server.wait(30) == 0, "the server didn't stop cleanly"
    finally:
        server.kill()
