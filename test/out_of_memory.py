#!/usr/bin/env python3
"""Asks a small server for more long replies than it has the memory for."""
import concurrent.futures
import socket
import time

from harness import MEMBER, SIGNER, VIEWER, Client, running_server
from traces import SEEN_A, Trace, link_all, longest_wording, named

REQUIREMENTS, TESTS = named("SRS", 19_999, are_longest=True), named("TC", 1, are_longest=True)


def read_rest(reader):
    """Returns the lines up to a `coverage` line, or the server's close. A reset fails the test."""
    lines = []
    for line in reader.received:
        lines.append(line.decode())
        if line.startswith((b"coverage", b"* coverage")):
            break
    reader.close()
    return lines


def check_each_is_served_or_told(request):
    client = Client()
    readers = [Client(person, is_slow=True) for person in [VIEWER, MEMBER, SIGNER] * 7]
    whole = read_rest(Client(VIEWER, is_slow=True).send(request))
    for reader in readers:
        reader.send(request)

    # The failure comes once each reply has begun, and while none of them is being read.
    deadline = time.monotonic() + 30
    for reader in readers:
        while reader.socket.recv(4, socket.MSG_PEEK) == b"ok\n":
            assert time.monotonic() < deadline, "a screen got neither an update nor a `bye`"
            time.sleep(0.01)
    assert client.ask(f"fail {TESTS[0]}") == "ok"

    with concurrent.futures.ThreadPoolExecutor(len(readers)) as pool:
        replies = list(pool.map(read_rest, readers))
    cut_short = [lines for lines in replies if lines != whole]
    for lines in cut_short:
        assert lines == whole[: len(lines) - 1] + ["bye busy\n"], lines[-2:]
    assert 0 < len(cut_short) < len(replies), "this no longer tests a shortage of memory"


with running_server("data"):
    Trace([], REQUIREMENTS, TESTS, link_all(REQUIREMENTS, TESTS)).add()

    # These wordings leave room for the replies of only some of the readers.
    client, seen = Client(), SEEN_A
    for n in range(5_000):
        seen = client.ask(f'edit {TESTS[0]} {seen} "{longest_wording(str(n))}"').split()[1]
for request in ["watch", "report", "ping\nreport\nping"]:
    with running_server("data", STET_MEMORY="96M"):
        check_each_is_served_or_told(request)
