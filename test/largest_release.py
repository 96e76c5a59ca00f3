#!/usr/bin/env python3
"""Signs and reads the longest report that the quotas allow, on the built server."""
from harness import SIGNER, Client, running_server, timed
from traces import Trace, longest_id, longest_wording, named


def add_longest_report():
    """Reaches both quotas with the longest ids and names. All that can be open in a release is."""
    risk, safeguard, test = longest_id("R"), longest_id("S"), longest_id("T")
    requirements, tests = named("S", 6, are_longest=True), named("T", 19_991, are_longest=True)
    links = [(risk, safeguard), (safeguard, test)] + [(s, t) for t in tests for s in requirements]
    trace = Trace(
        [risk], [safeguard] + requirements, [test] + tests, links[:100_000], longest_wording
    )
    trace.add().confirm_links(SIGNER)
    trace.pass_tests(tests, longest_id("B1"), SIGNER)
    trace.pass_tests([test], longest_id("B2"), SIGNER)


def check_largest_release():
    with running_server("released"):
        add_longest_report()
        client = Client(SIGNER)
        report = client.lines_of("report")
        assert report[-3] == "totals verified 1/7 passing 1/19992 failed 0"
        revision = report[-1].split()[-1]
        with timed("signing the largest release"):
            assert client.ask(f"release {longest_id('V')} {revision}") == "ok"
        signed = client.lines_of("releases") + report

    # This much memory holds the trace, but only a few more releases of it.
    with running_server("released", STET_MEMORY="400M"):
        client = Client(SIGNER)
        names = iter(named("V", 9_990))
        while (reply := client.ask(f"release {next(names)} {revision}")) == "ok":
            pass
        assert reply == "error not_saved", reply
        assert client.ask(f"fail {longest_id('T')}") == "ok"

    with running_server("released"):
        screen = Client()
        screen.send("watch")
        assert screen.next_totals() == "verified 0/7 passing 0/19992 failed 1"
        assert screen.next_coverage() == "0/1"
        client = Client()
        with timed("a switch of build"):
            assert client.ask("build B3") == "ok"
            assert screen.read_through("* build").startswith("* build B3 rita ")
        with timed("reading the largest release"):
            assert client.lines_of(f"report {longest_id('V')}") == signed


check_largest_release()
