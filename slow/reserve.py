#!/usr/bin/env python3
"""Checks that recording deletions can't use up the room that a full server keeps for failures.

With 1 GB, it fills the memory, tries to delete every link that there may be under the longest ids
and name, and then reports failures. It takes under a minute, and 2 GB of disk:

    stet build && PROGRAM=$PWD/tmp/main PORT=9000 slow/reserve.py
"""
import concurrent.futures
import os
import sys
import tempfile

sys.path.insert(0, os.path.join(os.path.dirname(os.path.abspath(__file__)), "..", "test"))
from harness import MEMBER, Client, running_server, send_all
from traces import SEEN_A, Trace, fill_memory, link_all, longest_wording, named

SAFEGUARDS, TESTS = named("S", 10, are_longest=True), named("T", 10_000, are_longest=True)
LINKS = link_all(SAFEGUARDS, TESTS)
PASSED = named("P", 400)


def reword_until_refused(name):
    client = Client()
    reply = client.ask(f'add risk {name} "a"')
    count = 0
    while reply.startswith("ok"):
        count += 1
        reply = client.ask(f'edit {name} {reply.split()[1]} "{longest_wording(str(count))}"')


with tempfile.TemporaryDirectory() as folder:
    os.chdir(folder)
    with running_server("data", STET_MEMORY="1G"):
        Trace([], SAFEGUARDS, TESTS + PASSED, LINKS).add().pass_tests(PASSED)
        with concurrent.futures.ThreadPoolExecutor(50) as pool:
            list(pool.map(reword_until_refused, [f"F{n}" for n in range(50)]))
        names = iter(named("U", 9_990))
        fill_memory(Client(), names)

        # An unlink may get through while memory dips, so long as every failure is still accepted.
        unlinks = [f"unlink {upper} {lower}" for upper, lower in LINKS]
        send_all(unlinks, MEMBER, expected=("error not_saved", "ok"))
        fill_memory(Client(), names)
        send_all([f"remove {test} {SEEN_A}" for test in PASSED], MEMBER, expected="error not_saved")
        send_all([f"fail {test}" for test in PASSED], MEMBER)

print("ok")
