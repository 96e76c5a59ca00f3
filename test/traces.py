"""Large traces, and screens that read them, for the scripts that test what a screen costs."""
import socket

from run import PORT, SIGNER, VIEWER_TOKEN, Client, fingerprint, send_all

SEEN = fingerprint("a")


def named(prefix, count, id_size=0):
    return [f"{prefix}-{n}".ljust(id_size, "-") for n in range(count)]


def add(risks, requirements, tests, links):
    kinds = [("risk", risks), ("requirement", requirements), ("test", tests)]
    send_all([f'add {kind} {name} "a"' for kind, names in kinds for name in names])
    send_all([f"link {upper} {lower}" for upper, lower in links])


def cover(tests, links):
    send_all([f"confirm {upper} {SEEN} {lower} {SEEN}" for upper, lower in links], *SIGNER)
    assert Client().ask("build B1") == "ok"
    send_all([f"pass {test} {SEEN} B1" for test in tests], *SIGNER)


def add_wide_trace(risk, requirements, tests):
    """Each requirement's card has a line for every test."""
    links = [(risk, r) for r in requirements] + [(r, t) for r in requirements for t in tests]
    add([risk], requirements, tests, links)
    cover(tests, links)


class Reader:
    """A client that keeps just the end of what it has read, and can stop reading at any point."""

    def __init__(self, token=VIEWER_TOKEN):
        self.socket = socket.create_connection(("127.0.0.1", PORT), timeout=300)
        self.socket.setsockopt(socket.SOL_SOCKET, socket.SO_RCVBUF, 128 << 10)
        self.tail = b"\n"
        self.send(f"login {token}").read_through("ok", "error", "bye")

    def send(self, request):
        self.socket.sendall(f"{request}\n".encode())
        return self

    def read_piece(self, *prefixes):
        """Returns whether the last line so far is whole, and begins with one of the prefixes."""
        piece = self.socket.recv(128 << 10)
        assert piece, f"the server closed the connection after {self.tail[-80:]}"
        self.tail = (self.tail + piece)[-1_000:]
        return self.tail.endswith(b"\n") and self.last_lines(1)[0].startswith(prefixes)

    def read_through(self, *prefixes):
        while not self.read_piece(*prefixes):
            pass
        return self

    def last_lines(self, count):
        return self.tail.decode().splitlines()[-count:]
