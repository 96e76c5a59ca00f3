#!/usr/bin/env python3
"""Builds the largest trace that the quotas allow, and reads and changes it after a crash."""
from harness import MEMBER, Client, running_server, timed
from traces import Trace, fingerprint, link_all, longest_wording, named

# 20,000 items and 100,000 links, in the costliest shape: every risk depends on every linked test.
RISKS, SAFEGUARDS, TESTS = named("R", 5_000), named("S", 10), named("T", 5_000)
LINKS = link_all(RISKS, SAFEGUARDS) + link_all(SAFEGUARDS, TESTS)
TRACE = Trace(RISKS, SAFEGUARDS, TESTS + named("U", 9_990), LINKS, longest_wording)


def check_quotas(client):
    assert client.ask('add risk one-more "a"') == "error full"
    assert client.ask("link S-0 U-0") == "error full"


def check_reads(client):
    with timed("one risk's card"):
        assert client.ask("show R-0") == "ok"
    with timed("a report"):
        client.send("report")
        assert client.next_totals() == "verified 10/10 passing 5000/14990 failed 0"
        assert client.next_coverage() == "5000/5000"
        client.read_through("ok")


def check_one_edit_opens_every_risk(client):
    screen = Client()
    with timed("a new screen"):
        assert screen.ask("watch") == "ok"
        assert screen.next_totals() == "verified 10/10 passing 5000/14990 failed 0"
        assert screen.next_coverage() == "5000/5000"
    with timed("an edit that opens every risk"):
        assert client.ask(f'edit T-999 {TRACE.seen["T-999"]} "new"') == f"ok {fingerprint('new')}"
        assert screen.next_totals() == "verified 0/10 passing 4999/14990 failed 0"
        assert screen.next_coverage() == "0/5000"
    with timed("a restore that covers them again"):
        client.ask(f'edit T-999 {fingerprint("new")} "{longest_wording("T-999")}"')
        assert screen.next_totals() == "verified 10/10 passing 5000/14990 failed 0"
        assert screen.next_coverage() == "5000/5000"


def check_member_unlinks_over_every_test(reviewer):
    """The failure, if there is one, is in the last of the 5,000 tests below the link."""
    member = Client(MEMBER)
    assert reviewer.ask("unlink R-0 S-0") == "ok"
    assert member.ask("link R-0 S-0") == "ok"
    assert member.ask("fail T-999") == "ok"
    assert member.ask("unlink R-0 S-0") == "error forbidden"
    assert member.ask(f'pass T-999 {TRACE.seen["T-999"]}') == "ok"
    with timed("a member's unlink above 5,000 tests"):
        assert member.ask("unlink R-0 S-0") == "ok"


with running_server("largest"), timed("225,000 changes"):
    TRACE.add().confirm_links().pass_tests(TESTS)

# That server was killed, so this one has only what it saved.
with running_server("largest") as server:
    client = Client()
    check_quotas(client)
    check_reads(client)
    check_one_edit_opens_every_risk(client)
    check_member_unlinks_over_every_test(client)

    server.terminate()
    assert server.wait(10) == 0, "the server didn't stop cleanly"
