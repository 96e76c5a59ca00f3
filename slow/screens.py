#!/usr/bin/env python3
"""Checks that every screen gets its update with 2 GB: 250 on a wide trace, and 60 on a full server.

It takes about five minutes, and 3 GB of disk:

    stet build && PROGRAM=$PWD/tmp/main PORT=9000 slow/screens.py
"""
import concurrent.futures
import itertools
import os
import sys
import tempfile
import time

sys.path.insert(0, os.path.join(os.path.dirname(os.path.abspath(__file__)), "..", "test"))
from harness import MEMBER, VIEWER, Client, running_server, timed
from traces import SEEN_A, Trace, named, wide_trace


def open_screens(count):
    screens = (Client(VIEWER, is_slow=True) for _ in range(count))
    return [screen.send("watch").skim_through("* coverage") for screen in screens]


def check_update(screens, member, request, totals, coverage):
    with concurrent.futures.ThreadPoolExecutor(len(screens)) as pool:
        updated = pool.map(lambda screen: screen.skim_through("* coverage"), screens)
        assert member.ask(request) == "ok"

        # Another change doesn't wait for the screens.
        time.sleep(1)
        began = time.monotonic()
        assert member.ask(f'edit TC-5 {SEEN_A} "a"') == f"ok {SEEN_A}"
        assert time.monotonic() - began < 2

        for screen in updated:
            assert screen.last_lines(3)[::2] == [f"* totals {totals}", f"* coverage {coverage}"]


def check_failure_on_a_wide_trace():
    wide_trace("HAZ-1", named("SRS", 5), named("TC", 19_994)).add().cover()
    screens = open_screens(250)
    totals = "verified 0/5 passing 19993/19994 failed 1"
    check_update(screens, Client(MEMBER), "fail TC-0", totals, "0/1 revision 239946")
    for screen in screens:
        assert screen.ask("ping") == "ok"


def check_screens_on_a_full_server():
    risks, requirements, tests = named("HAZ", 2_000), named("SRS", 6_000), named("TC", 12_000)
    links = [
        (upper, lowers[(5 * n + k) % len(lowers)])
        for uppers, lowers in [(risks, requirements), (requirements, tests)]
        for n, upper in enumerate(uppers)
        for k in range(5)
    ]
    Trace(risks, requirements, tests, links).add().cover()
    reviewer, member = Client(), Client(MEMBER)
    replies = (reviewer.ask(f"release V{n} 112001") for n in itertools.count())
    assert next(reply for reply in replies if reply != "ok") == "error not_saved"

    # One more screen stops reading, and mustn't hold the others up.
    screens, stalled = open_screens(60), open_screens(1)
    totals = "verified 0/6000 passing 0/12000 failed"
    check_update(screens, member, "build B2", f"{totals} 0", "0/2000 revision 112002")
    assert reviewer.lines_of("report")[-1] == "coverage 0/2000 revision 112002"
    check_update(screens, member, "fail TC-0", f"{totals} 1", "0/2000 revision 112003")
    stalled[0].close()

    # The first screen that isn't served is told why.
    refusals = ("bye busy", "error too_many_connections")
    heard = None
    while heard not in refusals:
        screen = Client(None, is_slow=True)
        screens.append(screen)
        heard = screen.send(VIEWER.login).read_line()
        if heard == VIEWER.greeting:
            heard = screen.send("watch").skim_through("* coverage", *refusals).last_lines(1)[0]
    assert member.ask("fail TC-1") == "ok"


with tempfile.TemporaryDirectory() as folder:
    os.chdir(folder)
    with running_server("wide", STET_MEMORY="2G"), timed("250 screens on a wide trace"):
        check_failure_on_a_wide_trace()
    with running_server("full", STET_MEMORY="2G"), timed("60 screens on a full server"):
        check_screens_on_a_full_server()

print("ok")
