#!/usr/bin/env python3
"""Checks that one person can't take every connection, and so shut the others out."""
from harness import MEMBER, REVIEWER, VIEWER, Client, running_server, timed

PEOPLE = [REVIEWER, MEMBER, VIEWER]


def open_screens_until_refused(person):
    """Returns the screens that were let in, and what the next one was told."""
    screens = []
    while True:
        screen = Client(None).send(f"{person.login}\nwatch")
        if (reply := screen.read_line()) != person.greeting:
            screen.close()
            return screens, reply
        screens.append(screen)


def check_viewer_cant_block_a_failure():
    assert Client().ask('add test T "a"').startswith("ok")
    screens, _ = open_screens_until_refused(VIEWER)
    assert Client().ask("fail T") == "ok"
    for screen in screens:
        screen.close()


def check_nobody_takes_over_half_of_the_connections(person):
    # However a connection ends, the next round has to get its place back.
    for last_bytes in [b"", b"half a li", b"hello\n", b"x" * 50_000, b""]:
        screens, refusal = open_screens_until_refused(person)
        assert len(screens) == 8, f"one name got {len(screens)} of 16 connections"
        assert refusal == "error too_many_connections", refusal
        for other in PEOPLE:
            if other is not person:
                Client(other).hang_up()
        for screen in screens:
            screen.hang_up(last_bytes)


# This much memory has room for 16 connections.
with running_server("crowded", STET_MEMORY="64M"), timed("taking every connection"):
    check_viewer_cant_block_a_failure()

for person in PEOPLE:
    with running_server("crowded", STET_MEMORY="64M"):
        check_nobody_takes_over_half_of_the_connections(person)
