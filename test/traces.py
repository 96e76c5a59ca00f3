"""Builds large traces on the running server, for the scripts in test/ and slow/."""
import hashlib

from harness import REVIEWER, SIGNER, Client, send_all


def fingerprint(wording):
    return hashlib.sha256(wording.encode()).hexdigest()[:16]


# An item's wording is "a" wherever that doesn't matter.
SEEN_A = fingerprint("a")


def longest_wording(start):
    return start.ljust(8_000, ".")


def longest_id(start):
    return start.ljust(64, "-")


def named(prefix, count, are_longest=False):
    names = [f"{prefix}-{n}" for n in range(count)]
    return [longest_id(name) for name in names] if are_longest else names


def link_all(uppers, lowers):
    return [(upper, lower) for upper in uppers for lower in lowers]


class Trace:
    """Some items and links. `wording` gives an item's wording from its id."""

    def __init__(self, risks, requirements, tests, links, wording=lambda name: "a"):
        self.kinds = {"risk": risks, "requirement": requirements, "test": tests}
        self.tests, self.links, self.wording = tests, links, wording
        self.seen = {name: fingerprint(wording(name)) for name in risks + requirements + tests}

    def add(self):
        items = [(kind, name) for kind, names in self.kinds.items() for name in names]
        send_all([f'add {kind} {name} "{self.wording(name)}"' for kind, name in items])
        send_all([f"link {upper} {lower}" for upper, lower in self.links])
        return self

    def confirm_links(self, by=REVIEWER):
        seen = self.seen
        send_all([f"confirm {a} {seen[a]} {b} {seen[b]}" for a, b in self.links], by)
        return self

    def pass_tests(self, tests, build="", by=REVIEWER):
        """Names the build first, if there is one."""
        if build:
            assert Client(by).ask(f"build {build}") == "ok"
        send_all([f"pass {test} {self.seen[test]} {build}".rstrip() for test in tests], by)

    def cover(self):
        """Covers every risk on the build B1, under the longest name."""
        self.confirm_links(SIGNER).pass_tests(self.tests, "B1", SIGNER)


def wide_trace(risk, requirements, tests):
    """Each requirement's card has a line for every test."""
    links = link_all([risk], requirements) + link_all(requirements, tests)
    return Trace([risk], requirements, tests, links)


def fill_memory(client, names, kind="risk"):
    """Adds items until even a short one doesn't fit, and returns how many it added.

    The server frees a little memory now and then, so call this before each try.
    """
    added = 0
    for wording in [longest_wording("a"), "a"]:
        while (reply := client.ask(f'add {kind} {next(names)} "{wording}"')).startswith("ok"):
            added += 1
        assert reply == "error not_saved", reply
    return added
