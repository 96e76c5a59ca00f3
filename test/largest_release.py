#!/usr/bin/env python3
"""Signs and reads the longest report that the quotas allow, on the built server."""
from run import SIGNER, SPARES, Client
from run import fingerprint, running_server, send_all, timed, wording, write_team


def longest(name):
    return name.ljust(64, "-")


def build_longest_report():
    """Reaches both quotas with the longest ids and names. All that can be open in a release is."""
    risk, safeguard, test = longest("R"), longest("S"), longest("T")
    requirements = [longest(f"S{n}") for n in range(6)]
    tests = [longest(f"T{n}") for n in range(19_991)]
    links = [(risk, safeguard), (safeguard, test)] + [(s, t) for t in tests for s in requirements]
    links = links[:100_000]
    names = [risk, safeguard, test] + requirements + tests
    seen = {name: fingerprint(wording(name)) for name in names}
    kinds = {"R": "risk", "S": "requirement", "T": "test"}
    send_all([f'add {kinds[name[0]]} {name} "{wording(name)}"' for name in names])
    send_all([f"link {upper} {lower}" for upper, lower in links])
    send_all([f"confirm {a} {seen[a]} {b} {seen[b]}" for a, b in links], *SIGNER)
    for build, passed in [(longest("B1"), tests), (longest("B2"), [test])]:
        assert Client(*SIGNER).ask(f"build {build}") == "ok"
        send_all([f"pass {name} {seen[name]} {build}" for name in passed], *SIGNER)


def check_largest_release():
    with running_server("released"):
        build_longest_report()
        client = Client(*SIGNER)
        report = client.lines_of("report")
        assert report[-3] == "totals verified 1/7 passing 1/19992 failed 0"
        revision = report[-1].split()[-1]
        with timed("signing the largest release"):
            assert client.ask(f"release {longest('V')} {revision}") == "ok"
        signed = client.lines_of("releases") + report

    # This much memory holds the trace, but only a few more releases of it.
    with running_server("released", STET_MEMORY="400M"):
        client = Client(*SIGNER)
        names = iter(SPARES)
        while (reply := client.ask(f"release {next(names)} {revision}")) == "ok":
            pass
        assert reply == "error not_saved", reply
        assert client.ask(f"fail {longest('T')}") == "ok"

    with running_server("released"):
        screen = Client()
        screen.send("watch")
        assert screen.next_totals() == "verified 0/7 passing 0/19992 failed 1"
        assert screen.next_coverage() == "0/1"
        client = Client()
        with timed("a switch of build"):
            assert client.ask("build B3") == "ok"
            assert screen.read_through(b"* build").startswith("* build B3 rita ")
        with timed("reading the largest release"):
            assert client.lines_of(f"report {longest('V')}") == signed


write_team()
check_largest_release()
