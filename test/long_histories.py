#!/usr/bin/env python3
"""Makes the longest histories: every wording that an item may have, and 20,000 unlinks."""
import concurrent.futures

from harness import Client, running_server, send_all, timed
from traces import Trace, fingerprint, longest_wording, named


def nth_wording(n):
    return longest_wording(str(n))


def check_busy_screens():
    """Fifty screens watch while one test gets every wording that it may have."""
    screens = [Client() for _ in range(50)]
    for screen in screens:
        screen.send("watch")
        screen.next_coverage()
    writer = Client()
    writer.ask(f'add test T "{nth_wording(0)}"')

    def reword_until_full():
        for n in range(10_000):
            reply = writer.ask(f'edit T {fingerprint(nth_wording(n))} "{nth_wording(n + 1)}"')
            assert reply == "error full" if n == 9_999 else reply.startswith("ok"), (n, reply)
        writer.ask('add risk last "a"')

    with concurrent.futures.ThreadPoolExecutor() as pool:
        writing = pool.submit(reword_until_full)
        for _ in range(100):
            assert screens[0].ask("ping") == "ok"
        assert not writing.done(), "updates kept a watcher's own requests waiting"
        writing.result()

    # These read nothing meanwhile, and mustn't have held up the writer.
    for screen in screens:
        screen.read_through("* coverage 0/1")
    writer.send("history T")
    for n in range(10_000):
        assert writer.read_through("wording").split()[1] == fingerprint(nth_wording(n))


def check_unlinks_have_no_quota():
    """Each of 100 tests is unlinked from one requirement 200 times."""
    tests = named("T", 100)
    Trace([], ["S"], tests, links=[]).add()
    send_all([f"{verb} S {test}" for verb in ["link", "unlink"] * 200 for test in tests])
    assert sorted(Client().deletions("S")) == sorted([f"unlinked S {t} rita" for t in tests] * 200)


with running_server("busy"), timed("10,000 edits with 50 screens"):
    check_busy_screens()

with running_server("relinked"), timed("20,000 unlinks in one history"):
    check_unlinks_have_no_quota()
