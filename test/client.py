"""Starts the built server and talks to it, for the scripts beside this file."""
import contextlib
import itertools
import json
import os
import socket
import subprocess

PORT = int(os.environ["PORT"])

udp = socket.socket(socket.AF_INET, socket.SOCK_DGRAM)
udp.settimeout(60)
ids = itertools.count()


@contextlib.contextmanager
def running_server(*flags):
    """Runs a fresh server for the length of a `with`, and checks that it then stops cleanly."""
    command = [os.environ["PROGRAM"], "--port", str(PORT), *flags]
    with subprocess.Popen(command, stdout=subprocess.PIPE) as server:
        try:
            assert server.stdout.readline() == b"ready\n"
            yield
            server.terminate()
            assert server.wait(10) == 0
        finally:
            server.kill()


def send(op, **fields):
    request = {"id": f"{next(ids):040}", "op": op, **fields}
    udp.sendto(json.dumps(request).encode(), ("127.0.0.1", PORT))
    datagram = udp.recv(65536)
    assert len(datagram) < 8192, len(datagram)
    reply = json.loads(datagram)
    assert reply["id"] == request["id"], reply
    return reply


def call(op, **fields):
    reply = send(op, **fields)
    assert reply["ok"], reply
    return reply["result"]


def events_after(number):
    while page := call("events", after=number)["events"]:
        yield from page
        number = page[-1]["number"]


def listed(op, **fields):
    page = call(op, **fields)
    yield from page[op]
    while "next" in page:
        page = call(op, after=page["next"], **fields)
        yield from page[op]
