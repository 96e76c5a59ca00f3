"""Starts the built server and talks to it, for the scripts in test/ and slow/."""
import concurrent.futures
import contextlib
import os
import socket
import subprocess
import time

PORT = int(os.environ["PORT"])
ROLES = ["viewer", "member", "reviewer"]


class Person:
    def __init__(self, name, role):
        self.name, self.role, self.token = name, role, os.urandom(16).hex()
        self.login = f"login {self.token}"
        self.greeting = f"ok {name} {role}"


# The member and the signer have the longest names there are, so what they do takes the most room.
VIEWER = Person("vic", "viewer")
MEMBER = Person("n" * 64, "member")
REVIEWER = Person("rita", "reviewer")
SIGNER = Person("s" * 64, "reviewer")


def server_command(data, team="team"):
    return [os.environ["PROGRAM"], "--listen", f"127.0.0.1:{PORT}", "--data", data, "--team", team]


@contextlib.contextmanager
def running_server(data, **settings):
    """Runs a server for the four people above, and kills it at the end, as a crash would."""
    with open("team", "w") as team:
        for person in [REVIEWER, MEMBER, VIEWER, SIGNER]:
            team.write(f"{person.name} {ROLES.index(person.role)} {person.token}\n")
    server = subprocess.Popen(
        server_command(data), stdout=subprocess.PIPE, env={**os.environ, **settings}
    )
    try:
        assert server.stdout.readline().startswith(b"listening"), "the server didn't start"
        yield server
    finally:
        server.kill()
        server.wait()


class Client:
    """A connection that's signed in as the person, or not yet if that's None.

    A slow one has a small buffer, so the server has to wait whenever it stops reading.
    """

    def __init__(self, person=REVIEWER, is_slow=False):
        self.socket = socket.create_connection(("127.0.0.1", PORT), 300 if is_slow else 120)
        if is_slow:
            self.socket.setsockopt(socket.SOL_SOCKET, socket.SO_RCVBUF, 128 << 10)
        self.received = self.socket.makefile("rb")
        self.tail = b"\n"
        if person:
            assert self.ask(person.login) == person.greeting

    def send(self, request):
        self.socket.sendall(f"{request}\n".encode())
        return self

    def close(self):
        self.received.close()
        self.socket.close()

    def hang_up(self, last_bytes=b""):
        """Returns once the server has closed its end too."""
        self.socket.sendall(last_bytes)
        self.socket.shutdown(socket.SHUT_WR)
        self.received.read()
        self.close()

    # Reading a line at a time

    def read_through(self, *prefixes):
        """Returns the next line that begins with one of the prefixes."""
        wanted = tuple(prefix.encode() for prefix in prefixes)
        for line in self.received:
            if line.startswith(wanted):
                return line.decode().rstrip("\n")
        raise AssertionError("the server closed the connection")

    def read_line(self):
        return self.read_through("")

    def ask(self, request):
        """Returns the last line of the reply."""
        return self.send(request).read_through("ok", "error")

    def lines_of(self, request):
        """Returns the lines of the reply that come before its `ok`."""
        self.send(request)
        lines = []
        while (line := self.read_line()) != "ok":
            assert not line.startswith("error"), (request, line)
            lines.append(line)
        return lines

    def next_coverage(self):
        return self.read_through("coverage", "* coverage").split()[-3]

    def next_totals(self):
        return self.read_through("totals", "* totals").partition("totals ")[2]

    def deletions(self, name):
        """Returns the item's `unlinked` and `removed` lines, without their times."""
        lines = self.lines_of(f"history {name}")
        assert lines[0].startswith("wording")
        return [line.rpartition(" ")[0] for line in lines if not line.startswith("wording")]

    # Skimming, which is quick enough for hundreds of screens, and keeps just the last lines

    def skim_piece(self, *prefixes):
        """Returns whether the last line so far is whole, and begins with one of the prefixes."""
        piece = self.received.read1(128 << 10)
        assert piece, f"the server closed the connection after {self.tail[-80:]}"
        self.tail = (self.tail + piece)[-1_000:]
        return self.tail.endswith(b"\n") and self.last_lines(1)[0].startswith(prefixes)

    def skim_through(self, *prefixes):
        while not self.skim_piece(*prefixes):
            pass
        return self

    def last_lines(self, count):
        return self.tail.decode().splitlines()[-count:]


def send_all(requests, person=REVIEWER, expected="ok"):
    """Shares the requests among 100 clients, and checks how each reply begins."""

    def send_share(share):
        client = Client(person).send("\n".join(share))
        for request in share:
            reply = client.read_through("ok", "error")
            assert reply.startswith(expected), (request[:80], reply)

    with concurrent.futures.ThreadPoolExecutor(100) as pool:
        list(pool.map(send_share, [requests[n::100] for n in range(min(100, len(requests)))]))


@contextlib.contextmanager
def timed(what):
    began = time.monotonic()
    yield
    print(f"{time.monotonic() - began:6.2f} s  {what}", flush=True)
