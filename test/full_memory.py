#!/usr/bin/env python3
"""Fills a small server's memory, and checks that what's left is kept for tests' failures."""
from harness import MEMBER, Client, running_server, timed
from traces import SEEN_A, Trace, fill_memory, named


def check_failure_counts_when_full():
    """A full store lets any row grow by a little, so these runs have the longest name there is."""
    client = Client(MEMBER)
    tests = named("T", 100)
    for test in tests:
        assert client.ask(f'add test {test} "a"').startswith("ok")
    names = iter(named("U", 9_990))
    passes = []
    for test in tests:
        fill_memory(client, names)
        passes.append(client.ask(f"pass {test} {SEEN_A}"))
        assert client.ask(f"fail {test}") == "ok"

    # Otherwise this check would pass even if a failure got no special treatment.
    assert passes.count("error not_saved") > 50, "a run no longer needs room in a full store"
    for test in tests:
        client.send(f"show {test}")
        assert client.read_through("  open", "  passing") == f"  open {test} test_failed"


def check_deletions_are_refused_when_full():
    """Each adds to a history, which mustn't use up the room that's kept for failures."""
    client = Client(MEMBER)
    tests = named("T", 100, are_longest=True)
    assert client.ask('add requirement S "a"').startswith("ok")
    for test in tests:
        assert client.ask(f'add test {test} "a"').startswith("ok")
        assert client.ask(f"link S {test}") == "ok"
    assert client.ask('add test spare "a"').startswith("ok")
    names = iter(named("U", 9_990))
    for test in tests:
        for request in [f"unlink S {test}", f"remove spare {SEEN_A}"]:
            fill_memory(client, names)
            assert client.ask(request) == "error not_saved", request
        assert client.deletions(test) == client.deletions("spare") == []
        assert client.ask(f"fail {test}") == "ok"


def check_release_is_refused_when_full():
    trace = Trace(["R"], ["S"], ["T", "spare"], [("R", "S"), ("S", "T")])
    trace.add().confirm_links().pass_tests(["T"], "B1")
    client = Client()
    revision = 10 + fill_memory(client, iter(named("U", 9_990)), "test")
    for request in ["unlink R S", f"remove spare {SEEN_A}", f"release V1 {revision}"]:
        assert client.ask(request) == "error not_saved", request
    assert client.lines_of("report")[-1] == f"coverage 1/1 revision {revision}"
    assert client.lines_of("releases") == []
    assert client.ask("fail T") == "ok"
    assert client.lines_of("show R")[-1] == "  open R > S > T test_failed"


with running_server("small", STET_MEMORY="64M"), timed("filling the memory"):
    check_failure_counts_when_full()

with running_server("tidied", STET_MEMORY="64M"), timed("unlinking with the memory full"):
    check_deletions_are_refused_when_full()

with running_server("unsigned", STET_MEMORY="64M"), timed("signing with the memory full"):
    check_release_is_refused_when_full()
