#!/usr/bin/env python3
"""Checks that recording deletions can't use up the room that a full server keeps for failures.

With 1 GB, it fills the memory, tries to delete every link that there may be under the longest ids
and name, and then reports failures. It takes under a minute, and 2 GB of disk:

    stet build && PROGRAM=$PWD/tmp/main PORT=9000 slow/reserve.py
"""
import concurrent.futures
import os
import sys
import tempfile

sys.path.insert(0, os.path.join(os.path.dirname(os.path.abspath(__file__)), "..", "test"))
from run import LONG_NAME, LONG_TOKEN, SPARES, Client
from run import fill_memory, fingerprint, running_server, send_all, wording, write_team

MEMBER = (LONG_TOKEN, f"ok {LONG_NAME} member")
SAFEGUARDS = [f"S{n}".ljust(64, "-") for n in range(10)]
TESTS = [f"T{n}".ljust(64, "-") for n in range(10_000)]
LINKS = [f"{safeguard} {test}" for safeguard in SAFEGUARDS for test in TESTS]
PASSED = [f"P{n}" for n in range(400)]
SEEN = fingerprint("a")


def reword_until_refused(name):
    client = Client()
    reply = client.ask(f'add risk {name} "a"')
    count = 0
    while reply.startswith("ok"):
        count += 1
        reply = client.ask(f'edit {name} {reply.split()[1]} "{wording(str(count))}"')


with tempfile.TemporaryDirectory() as folder:
    os.chdir(folder)
    write_team()
    with running_server("data", STET_MEMORY="1G"):
        send_all([f'add requirement {safeguard} "a"' for safeguard in SAFEGUARDS])
        send_all([f'add test {test} "a"' for test in TESTS + PASSED])
        send_all([f"pass {test} {SEEN}" for test in PASSED])
        send_all([f"link {link}" for link in LINKS])
        with concurrent.futures.ThreadPoolExecutor(50) as pool:
            list(pool.map(reword_until_refused, [f"F{n}" for n in range(50)]))
        names = iter(SPARES)
        fill_memory(Client(), names)

        # An unlink may get through while memory dips, so long as every failure is still accepted.
        send_all([f"unlink {link}" for link in LINKS], *MEMBER, expected=("error not_saved", "ok"))
        fill_memory(Client(), names)
        send_all([f"remove {test} {SEEN}" for test in PASSED], *MEMBER, expected="error not_saved")
        send_all([f"fail {test}" for test in PASSED], *MEMBER)

print("ok")
