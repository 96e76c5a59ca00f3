#!/usr/bin/env python3
"""Holds each kind of long reply to the memory that README.md gives it, on the costliest traces."""
import contextlib

from run import Client, running_server, write_team
from traces import Reader, add, add_wide_trace, named

READERS = 6
READER_MB = 4
WORKING_MB = 15  # This is for working out an update, which the server does for one reader at a time.


def memory_mb(server):
    with open(f"/proc/{server.pid}/status") as status:
        return next(int(line.split()[1]) for line in status if line.startswith("VmRSS")) / 1024


@contextlib.contextmanager
def measured_server(data):
    """Yields a function that has readers take turns, so that they all reach their peak together."""
    with running_server(data) as server:
        before = memory_mb(server)

        def read_in_step(what, readers, last_line):
            peak = before
            while readers:
                readers = [reader for reader in readers if not reader.read_piece(last_line)]
                peak = max(peak, memory_mb(server))
            print(f"{peak - before:6.1f} MB  {READERS} readers of {what}, on {data}", flush=True)
            assert peak - before <= READERS * READER_MB + WORKING_MB

        yield read_in_step


def check_screens(data, changes):
    with measured_server(data) as read_in_step:
        screens = [Reader().send("watch") for _ in range(READERS)]
        read_in_step("a first update", screens, "* coverage")
        for change in changes:
            assert Client().ask(change) == "ok"
            read_in_step(f"the update for `{change.rstrip('-')}`", screens, "* coverage")


def check_reply(data, request):
    with measured_server(data) as read_in_step:
        readers = [Reader().send(request) for _ in range(READERS)]
        read_in_step(f"`{request.rstrip('-')}`", readers, "ok")


RISKS, REQUIREMENTS, TESTS = (named(prefix, 20_000, id_size=64) for prefix in ["HAZ", "SRS", "TC"])


def check_longest_cards():
    with running_server("wide"):
        add_wide_trace(RISKS[0], REQUIREMENTS[:5], TESTS[:19_994])
        assert Client().ask("release V1 239945") == "ok"
    for request in [f"show {REQUIREMENTS[0]}", "report", "report V1"]:
        check_reply("wide", request)
    check_screens("wide", [f"fail {TESTS[0]}"])


def check_most_requirements():
    """They all depend on one test."""
    with running_server("many"):
        add([], REQUIREMENTS[:19_999], TESTS[:1], [(r, TESTS[0]) for r in REQUIREMENTS[:19_999]])
    check_screens("many", [f"fail {TESTS[0]}", "build B1"])


def check_most_shared_requirements():
    """Each has just enough risks and tests for a screen to remember its verdict."""
    risks, requirements, tests = RISKS[:14], REQUIREMENTS[:3_448], TESTS[:16_538]
    links = [(r, s) for r in risks for s in requirements]
    links += [(s, t) for s in requirements for t in tests[:15]]
    with running_server("shared"):
        add(risks, requirements, tests, links)
    check_screens("shared", [f"fail {TESTS[0]}", "build B1"])


write_team()
check_longest_cards()
check_most_requirements()
check_most_shared_requirements()
