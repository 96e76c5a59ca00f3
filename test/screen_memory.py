#!/usr/bin/env python3
"""Holds each kind of long reply to the memory that README.md gives it, on the costliest traces."""
import contextlib

from harness import VIEWER, Client, running_server
from traces import Trace, link_all, named, wide_trace

READERS = 6
READER_MB = 4
WORKING_MB = 15  # for working out an update, which the server does for one reader at a time


def memory_mb(server):
    with open(f"/proc/{server.pid}/status") as status:
        return next(int(line.split()[1]) for line in status if line.startswith("VmRSS")) / 1024


@contextlib.contextmanager
def measured_server(data):
    """Yields a function that has readers take turns, so that they all reach their peak together."""
    with running_server(data) as server:
        before = memory_mb(server)

        def read_in_step(what, readers, last_line):
            peak = before
            while readers:
                readers = [reader for reader in readers if not reader.skim_piece(last_line)]
                peak = max(peak, memory_mb(server))
            print(f"{peak - before:6.1f} MB  {READERS} readers of {what}, on {data}", flush=True)
            assert peak - before <= READERS * READER_MB + WORKING_MB

        yield read_in_step


def check_screens(data, changes):
    with measured_server(data) as read_in_step:
        screens = [Client(VIEWER, is_slow=True).send("watch") for _ in range(READERS)]
        read_in_step("a first update", screens, "* coverage")
        for change in changes:
            assert Client().ask(change) == "ok"
            read_in_step(f"the update for `{change.rstrip('-')}`", screens, "* coverage")


def check_reply(data, request):
    with measured_server(data) as read_in_step:
        readers = [Client(VIEWER, is_slow=True).send(request) for _ in range(READERS)]
        read_in_step(f"`{request.rstrip('-')}`", readers, "ok")


RISKS, REQUIREMENTS, TESTS = (
    named(prefix, 20_000, are_longest=True) for prefix in ["HAZ", "SRS", "TC"]
)


def check_longest_cards():
    with running_server("wide"):
        wide_trace(RISKS[0], REQUIREMENTS[:5], TESTS[:19_994]).add().cover()
        assert Client().ask("release V1 239945") == "ok"
    for request in [f"show {REQUIREMENTS[0]}", "report", "report V1"]:
        check_reply("wide", request)
    check_screens("wide", [f"fail {TESTS[0]}"])


def check_most_requirements():
    """They all depend on one test."""
    requirements, tests = REQUIREMENTS[:19_999], TESTS[:1]
    with running_server("many"):
        Trace([], requirements, tests, link_all(requirements, tests)).add()
    check_screens("many", [f"fail {TESTS[0]}", "build B1"])


def check_most_shared_requirements():
    """Each has just enough risks and tests for a screen to remember its verdict."""
    risks, requirements, tests = RISKS[:14], REQUIREMENTS[:3_448], TESTS[:16_538]
    links = link_all(risks, requirements) + link_all(requirements, tests[:15])
    with running_server("shared"):
        Trace(risks, requirements, tests, links).add()
    check_screens("shared", [f"fail {TESTS[0]}", "build B1"])


check_longest_cards()
check_most_requirements()
check_most_shared_requirements()
