#!/usr/bin/env python3
"""Opens the data that earlier versions of the server saved, which is in the folders beside this."""
import os
import shutil

from harness import Client, running_server
from traces import SEEN_A


def check_data_from_before_deletions():
    """The server that kept no deletions saved this: R > S > T covered, U unlinked and removed."""
    shutil.copytree(os.path.join(os.path.dirname(__file__), "data-before-deletions"), "older")
    with running_server("older"):
        client = Client()
        client.send("report")
        assert client.read_through("coverage") == "coverage 1/1 revision 12"
        client.read_through("ok")
        assert client.deletions("S") == client.deletions("U") == []
        assert client.ask("unlink S T") == "ok"
    with running_server("older"):
        assert Client().deletions("S") == ["unlinked S T rita"]


def check_data_from_before_builds():
    """The server that knew of no builds saved this: R > S > T covered, U failed and unlinked."""
    shutil.copytree(os.path.join(os.path.dirname(__file__), "data-before-builds"), "unbuilt")
    with running_server("unbuilt"):
        client = Client()
        assert client.lines_of("report")[-3:] == [
            "  open U test_failed",
            "totals verified 1/1 passing 1/2 failed 1",
            "coverage 1/1 revision 12",
        ]
        assert client.deletions("U") == ["unlinked S U rita"]
        assert client.lines_of("releases") == []
        assert client.ask("release V1 12") == "error no_build"
        assert client.ask("build B1") == "ok"
        assert client.lines_of("show R")[-1] == "  open R > S > T pass_other_build"
        assert client.ask(f"pass T {SEEN_A} B1") == "ok"
        assert client.ask("release V1 14") == "ok"
        signed = client.lines_of("releases") + client.lines_of("report")
    with running_server("unbuilt"):
        assert Client().lines_of("report V1") == signed


SIGNED_BEFORE_TOTALS = """\
release V1 B1 11 rita 2027-01-07T08:32:33.276Z
risk R ca978112ca1bbdca "a"
  link S confirmed ca978112ca1bbdca ca978112ca1bbdca rita 2027-01-07T08:32:33.275Z
  covered
requirement S ca978112ca1bbdca "a"
  link T confirmed ca978112ca1bbdca ca978112ca1bbdca rita 2027-01-07T08:32:33.275Z
  verified
test T ca978112ca1bbdca "a"
  run passed ca978112ca1bbdca rita 2027-01-07T08:32:33.276Z B1
  passing
test U ca978112ca1bbdca "a"
  run failed rita 2027-01-07T08:32:33.276Z
  open U test_failed
build B1 rita 2027-01-07T08:32:33.269Z
coverage 1/1 revision 11
""".splitlines()


def check_data_from_before_totals():
    """The server that sent no `totals` line signed V1, and read it back as above."""
    shutil.copytree(os.path.join(os.path.dirname(__file__), "data-before-totals"), "uncounted")
    with running_server("uncounted"):
        client = Client()
        assert client.lines_of("report V1") == SIGNED_BEFORE_TOTALS
        report = client.lines_of("report")
        assert report[-3] == "totals verified 1/1 passing 1/2 failed 1"
        assert client.ask("release V2 11") == "ok"
        assert client.ask("fail T") == "ok"
    with running_server("uncounted"):
        client = Client()
        assert client.lines_of("report V1") == SIGNED_BEFORE_TOTALS
        assert client.lines_of("report V2")[1:] == report


check_data_from_before_deletions()
check_data_from_before_builds()
check_data_from_before_totals()
