#!/usr/bin/env python3
"""Runs the built server on real sockets and a real disk, with the largest trace that it allows."""
import concurrent.futures
import contextlib
import hashlib
import json
import os
import shutil
import socket
import subprocess
import time

PORT = int(os.environ["PORT"])
TOKEN = os.urandom(16).hex()
LONG_NAME = "n" * 64
LONG_TOKEN = os.urandom(16).hex()
VIEWER_TOKEN = os.urandom(16).hex()
SIGNER_NAME = "s" * 64
SIGNER = (os.urandom(16).hex(), f"ok {SIGNER_NAME} reviewer")

# 20,000 items and 100,000 links, in the costliest shape: every risk depends on every test.
RISKS = [f"R{n}" for n in range(5_000)]
SAFEGUARDS = [f"S{n}" for n in range(10)]
TESTS = [f"T{n}" for n in range(5_000)]
SPARES = [f"U{n}" for n in range(9_990)]
LINKS = [(r, s) for r in RISKS for s in SAFEGUARDS] + [(s, t) for s in SAFEGUARDS for t in TESTS]


def wording(name):
    return name.ljust(8_000, ".")


def fingerprint(text):
    return hashlib.sha256(text.encode()).hexdigest()[:16]


SEEN = {name: fingerprint(wording(name)) for name in RISKS + SAFEGUARDS + TESTS + SPARES}


class Client:
    def __init__(self, token=TOKEN, greeting="ok rita reviewer"):
        self.socket = socket.create_connection(("127.0.0.1", PORT), timeout=120)
        self.lines = self.socket.makefile("rb")
        assert self.ask(f"login {token}") == greeting

    def read_through(self, *prefixes):
        """Returns the next line that begins with one of the prefixes."""
        for line in self.lines:
            if line.startswith(prefixes):
                return line.decode().rstrip("\n")
        raise AssertionError("the server closed the connection")

    def send(self, request):
        self.socket.sendall(f"{request}\n".encode())

    def ask(self, request):
        self.send(request)
        return self.read_through(b"ok", b"error")

    def next_coverage(self):
        return self.read_through(b"coverage", b"* coverage").split()[-3]

    def next_totals(self):
        return self.read_through(b"totals", b"* totals").partition("totals ")[2]

    def lines_of(self, request):
        """Returns the lines of the reply that come before its `ok`."""
        self.send(request)
        lines = []
        while (line := self.read_through(b"")) != "ok":
            assert not line.startswith("error"), (request, line)
            lines.append(line)
        return lines

    def deletions(self, name):
        """Returns the item's `unlinked` and `removed` lines, without their times."""
        self.send(f"history {name}")
        assert self.read_through(b"wording", b"error").startswith("wording")
        lines = iter(lambda: self.read_through(b"unlinked", b"removed", b"ok"), "ok")
        return [line.rpartition(" ")[0] for line in lines]


@contextlib.contextmanager
def running_server(data, **settings):
    server = subprocess.Popen(
        [os.environ["PROGRAM"], "--listen", f"127.0.0.1:{PORT}", "--data", data, "--team", "team"],
        stdout=subprocess.PIPE,
        env={**os.environ, **settings},
    )
    try:
        assert server.stdout.readline().startswith(b"listening"), "the server didn't start"
        yield server
    finally:
        server.kill()
        server.wait()


@contextlib.contextmanager
def timed(what):
    began = time.monotonic()
    yield
    print(f"{time.monotonic() - began:6.2f} s  {what}", flush=True)


def send_all(requests, *login, expected="ok"):
    """Shares the requests among 100 clients, and checks how each reply begins."""

    def send_share(share):
        client = Client(*login)
        client.send("\n".join(share))
        for request in share:
            reply = client.read_through(b"ok", b"error")
            assert reply.startswith(expected), (request[:80], reply)

    with concurrent.futures.ThreadPoolExecutor(100) as pool:
        list(pool.map(send_share, [requests[n::100] for n in range(100)]))


def build_trace():
    kinds = {"R": "risk", "S": "requirement", "T": "test", "U": "test"}
    send_all([f"add {kinds[name[0]]} {name} {json.dumps(wording(name))}" for name in SEEN])
    send_all([f"link {upper} {lower}" for upper, lower in LINKS])
    send_all([f"confirm {upper} {SEEN[upper]} {lower} {SEEN[lower]}" for upper, lower in LINKS])
    send_all([f"pass {test} {SEEN[test]}" for test in TESTS])


def check_quotas(client):
    assert client.ask('add risk one-more "a"') == "error full"
    assert client.ask("link S0 U0") == "error full"


def check_one_edit_opens_every_risk(client):
    screen = Client()
    with timed("a new screen"):
        assert screen.ask("watch") == "ok"
        assert screen.next_totals() == "verified 10/10 passing 5000/14990 failed 0"
        assert screen.next_coverage() == "5000/5000"
    with timed("an edit that opens every risk"):
        assert client.ask(f'edit T999 {SEEN["T999"]} "new"') == f"ok {fingerprint('new')}"
        assert screen.next_totals() == "verified 0/10 passing 4999/14990 failed 0"
        assert screen.next_coverage() == "0/5000"
    with timed("a restore that covers them again"):
        client.ask(f'edit T999 {fingerprint("new")} {json.dumps(wording("T999"))}')
        assert screen.next_totals() == "verified 10/10 passing 5000/14990 failed 0"
        assert screen.next_coverage() == "5000/5000"


def check_member_unlinks_over_every_test(reviewer):
    """The failure, if there is one, is in the last of the 5,000 tests below the link."""
    member = Client(LONG_TOKEN, f"ok {LONG_NAME} member")
    assert reviewer.ask("unlink R0 S0") == "ok"
    assert member.ask("link R0 S0") == "ok"
    assert member.ask("fail T999") == "ok"
    assert member.ask("unlink R0 S0") == "error forbidden"
    assert member.ask(f'pass T999 {SEEN["T999"]}') == "ok"
    with timed("a member's unlink above 5,000 tests"):
        assert member.ask("unlink R0 S0") == "ok"


def check_unlinks_have_no_quota():
    """Each of 100 tests is unlinked from one requirement 200 times."""
    tests = TESTS[:100]
    send_all(['add requirement S "a"'] + [f'add test {test} "a"' for test in tests])
    send_all([f"{verb} S {test}" for verb in ["link", "unlink"] * 200 for test in tests])
    assert sorted(Client().deletions("S")) == sorted([f"unlinked S {t} rita" for t in tests] * 200)


def check_older_data():
    """The server that kept no deletions saved this: R > S > T covered, U unlinked and removed."""
    shutil.copytree(os.path.join(os.path.dirname(__file__), "data-before-deletions"), "older")
    with running_server("older"):
        client = Client()
        client.send("report")
        assert client.read_through(b"coverage") == "coverage 1/1 revision 12"
        client.read_through(b"ok")
        assert client.deletions("S") == client.deletions("U") == []
        assert client.ask("unlink S T") == "ok"
    with running_server("older"):
        assert Client().deletions("S") == ["unlinked S T rita"]


def check_data_from_before_builds():
    """The server that knew of no builds saved this: R > S > T covered, U failed and unlinked."""
    shutil.copytree(os.path.join(os.path.dirname(__file__), "data-before-builds"), "unbuilt")
    with running_server("unbuilt"):
        client = Client()
        assert client.lines_of("report")[-3:] == [
            "  open U test_failed",
            "totals verified 1/1 passing 1/2 failed 1",
            "coverage 1/1 revision 12",
        ]
        assert client.deletions("U") == ["unlinked S U rita"]
        assert client.lines_of("releases") == []
        assert client.ask("release V1 12") == "error no_build"
        assert client.ask("build B1") == "ok"
        assert client.lines_of("show R")[-1] == "  open R > S > T pass_other_build"
        assert client.ask(f"pass T {fingerprint('a')} B1") == "ok"
        assert client.ask("release V1 14") == "ok"
        signed = client.lines_of("releases") + client.lines_of("report")
    with running_server("unbuilt"):
        assert Client().lines_of("report V1") == signed


SIGNED_BEFORE_TOTALS = """\
release V1 B1 11 rita 2027-01-07T08:32:33.276Z
risk R ca978112ca1bbdca "a"
  link S confirmed ca978112ca1bbdca ca978112ca1bbdca rita 2027-01-07T08:32:33.275Z
  covered
requirement S ca978112ca1bbdca "a"
  link T confirmed ca978112ca1bbdca ca978112ca1bbdca rita 2027-01-07T08:32:33.275Z
  verified
test T ca978112ca1bbdca "a"
  run passed ca978112ca1bbdca rita 2027-01-07T08:32:33.276Z B1
  passing
test U ca978112ca1bbdca "a"
  run failed rita 2027-01-07T08:32:33.276Z
  open U test_failed
build B1 rita 2027-01-07T08:32:33.269Z
coverage 1/1 revision 11
""".splitlines()


def check_data_from_before_totals():
    """The server that sent no `totals` line signed V1, and read it back as above."""
    shutil.copytree(os.path.join(os.path.dirname(__file__), "data-before-totals"), "uncounted")
    with running_server("uncounted"):
        client = Client()
        assert client.lines_of("report V1") == SIGNED_BEFORE_TOTALS
        report = client.lines_of("report")
        assert report[-3] == "totals verified 1/1 passing 1/2 failed 1"
        assert client.ask("release V2 11") == "ok"
        assert client.ask("fail T") == "ok"
    with running_server("uncounted"):
        client = Client()
        assert client.lines_of("report V1") == SIGNED_BEFORE_TOTALS
        assert client.lines_of("report V2")[1:] == report


def check_busy_screens():
    """Fifty screens watch while one test gets every wording that it may have."""
    screens = [Client() for _ in range(50)]
    for screen in screens:
        screen.send("watch")
        screen.next_coverage()
    writer = Client()
    writer.ask(f'add test T {json.dumps(wording("0"))}')

    def reword_until_full():
        for n in range(10_000):
            reply = writer.ask(f'edit T {fingerprint(wording(str(n)))} "{wording(str(n + 1))}"')
            assert reply == "error full" if n == 9_999 else reply.startswith("ok"), (n, reply)
        writer.ask('add risk last "a"')

    with concurrent.futures.ThreadPoolExecutor() as pool:
        writing = pool.submit(reword_until_full)
        for _ in range(100):
            assert screens[0].ask("ping") == "ok"
        assert not writing.done(), "updates kept a watcher's own requests waiting"
        writing.result()

    # These read nothing meanwhile, and mustn't have held up the writer.
    for screen in screens:
        screen.read_through(b"* coverage 0/1")
    writer.send("history T")
    for n in range(10_000):
        assert writer.read_through(b"wording").split()[1] == fingerprint(wording(str(n)))


def fill_memory(client, names, kind="risk"):
    """The server frees a little memory now and then, so call this before each try.

    Returns how many items it added.
    """
    added = 0
    for text in [wording("a"), "a"]:
        while (reply := client.ask(f'add {kind} {next(names)} "{text}"')).startswith("ok"):
            added += 1
        assert reply == "error not_saved", reply
    return added


def check_failure_counts_when_full():
    """A full store lets any row grow by a little, so these runs have the longest name there is."""
    client = Client(LONG_TOKEN, f"ok {LONG_NAME} member")
    tests = TESTS[:100]
    for test in tests:
        assert client.ask(f'add test {test} "a"').startswith("ok")
    names = iter(SPARES)
    passes = []
    for test in tests:
        fill_memory(client, names)
        passes.append(client.ask(f"pass {test} {fingerprint('a')}"))
        assert client.ask(f"fail {test}") == "ok"

    # Otherwise this check would pass even if a failure got no special treatment.
    assert passes.count("error not_saved") > 50, "a run no longer needs room in a full store"
    for test in tests:
        client.send(f"show {test}")
        assert client.read_through(b"  open", b"  passing") == f"  open {test} test_failed"


def check_deletions_are_refused_when_full():
    """Each adds to a history, which mustn't use up the room that's kept for failures."""
    client = Client(LONG_TOKEN, f"ok {LONG_NAME} member")
    tests = [test.ljust(64, "-") for test in TESTS[:100]]
    assert client.ask('add requirement S "a"').startswith("ok")
    for test in tests:
        assert client.ask(f'add test {test} "a"').startswith("ok")
        assert client.ask(f"link S {test}") == "ok"
    assert client.ask('add test spare "a"').startswith("ok")
    names = iter(SPARES)
    for test in tests:
        for request in [f"unlink S {test}", f"remove spare {fingerprint('a')}"]:
            fill_memory(client, names)
            assert client.ask(request) == "error not_saved", request
        assert client.deletions(test) == client.deletions("spare") == []
        assert client.ask(f"fail {test}") == "ok"


def check_release_is_refused_when_full():
    client = Client()
    seen = fingerprint("a")
    for request in [
        "build B1", 'add risk R "a"', 'add requirement S "a"', 'add test T "a"', 'add test spare "a"',
        "link R S", "link S T", f"confirm R {seen} S {seen}", f"confirm S {seen} T {seen}",
        f"pass T {seen} B1",
    ]:
        assert client.ask(request).startswith("ok"), request
    revision = 10 + fill_memory(client, iter(SPARES), "test")
    for request in ["unlink R S", f"remove spare {seen}", f"release V1 {revision}"]:
        assert client.ask(request) == "error not_saved", request
    assert client.lines_of("report")[-1] == f"coverage 1/1 revision {revision}"
    assert client.lines_of("releases") == []
    assert client.ask("fail T") == "ok"
    assert client.lines_of("show R")[-1] == "  open R > S > T test_failed"


def open_screens_until_refused(token):
    """Returns the screens that were let in, and what the next one was told."""
    screens = []
    while True:
        screen = socket.create_connection(("127.0.0.1", PORT), timeout=120)
        screen.sendall(f"login {token}\nwatch\n".encode())
        reply = screen.makefile("rb").readline()
        if not reply.startswith(b"ok"):
            screen.close()
            return screens, reply
        screens.append(screen)


def check_viewer_cant_block_a_failure():
    assert Client().ask('add test T "a"').startswith("ok")
    screens, _ = open_screens_until_refused(VIEWER_TOKEN)
    assert Client().ask("fail T") == "ok"
    for screen in screens:
        screen.close()


def hang_up(screen, last_line):
    """Returns once the server has closed its end too."""
    screen.sendall(last_line)
    screen.shutdown(socket.SHUT_WR)
    while screen.recv(4096):
        pass
    screen.close()


def check_nobody_takes_over_half_of_the_connections(token):
    # However a connection ends, the next round has to get its place back.
    for last_line in [b"", b"half a li", b"hello\n", b"x" * 50_000, b""]:
        screens, refusal = open_screens_until_refused(token)
        assert len(screens) == 8, f"one name got {len(screens)} of 16 connections"
        assert refusal == b"error too_many_connections\n", refusal
        for other in {TOKEN, LONG_TOKEN, VIEWER_TOKEN} - {token}:
            visitor = socket.create_connection(("127.0.0.1", PORT), timeout=120)
            visitor.sendall(f"login {other}\n".encode())
            assert visitor.makefile("rb").readline().startswith(b"ok")
            hang_up(visitor, b"")
        for screen in screens:
            hang_up(screen, last_line)


def check_team_from_a_pipe():
    """A pipe can only be read once, and its roles are checked like a file's."""
    for old_role, exit_code in [(2, 0), (9, 2)]:
        server = subprocess.Popen(
            [os.environ["PROGRAM"], "--listen", f"127.0.0.1:{PORT}", "--data", "piped"]
            + ["--team", "/dev/stdin"],
            stdin=subprocess.PIPE,
            stdout=subprocess.PIPE,
        )
        try:
            server.stdin.write(f"rita {old_role} {LONG_TOKEN}\nrita 2 {TOKEN}\n".encode())
            server.stdin.close()
            if server.stdout.readline().startswith(b"listening"):
                Client(LONG_TOKEN)
                server.terminate()
            assert server.wait(10) == exit_code
        finally:
            server.kill()


def write_team():
    with open("team", "w") as team:
        team.write(f"rita 2 {TOKEN}\n{LONG_NAME} 1 {LONG_TOKEN}\nvic 0 {VIEWER_TOKEN}\n")
        team.write(f"{SIGNER_NAME} 2 {SIGNER[0]}\n")


if __name__ == "__main__":
    write_team()
    check_team_from_a_pipe()

    # This much memory has room for 16 connections.
    with running_server("crowded", STET_MEMORY="64M"), timed("taking every connection"):
        check_viewer_cant_block_a_failure()

    for token in [TOKEN, LONG_TOKEN, VIEWER_TOKEN]:
        with running_server("crowded", STET_MEMORY="64M"):
            check_nobody_takes_over_half_of_the_connections(token)

    with running_server("small", STET_MEMORY="64M"), timed("filling the memory"):
        check_failure_counts_when_full()

    with running_server("tidied", STET_MEMORY="64M"), timed("unlinking with the memory full"):
        check_deletions_are_refused_when_full()

    with running_server("unsigned", STET_MEMORY="64M"), timed("signing with the memory full"):
        check_release_is_refused_when_full()

    with running_server("busy"), timed("10,000 edits with 50 screens"):
        check_busy_screens()

    with running_server("relinked"), timed("20,000 unlinks in one history"):
        check_unlinks_have_no_quota()

    check_older_data()
    check_data_from_before_builds()
    check_data_from_before_totals()

    with running_server("largest"):
        with timed("225,000 changes"):
            build_trace()

    # That server was killed, so this one has only what it saved.
    with running_server("largest") as server:
        client = Client()
        check_quotas(client)
        with timed("one risk's card"):
            assert client.ask("show R0") == "ok"
        with timed("a report"):
            client.send("report")
            assert client.next_totals() == "verified 10/10 passing 5000/14990 failed 0"
            assert client.next_coverage() == "5000/5000"
            client.read_through(b"ok")
        check_one_edit_opens_every_risk(client)
        check_member_unlinks_over_every_test(client)

        server.terminate()
        assert server.wait(10) == 0, "the server didn't stop cleanly"
