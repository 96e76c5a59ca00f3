#!/usr/bin/env python3
"""Runs the built server on real sockets and a real disk."""
import os
import socket
import subprocess

PORT = int(os.environ["PORT"])


def start():
    server = subprocess.Popen(
        [os.environ["PROGRAM"], "--listen", f"127.0.0.1:{PORT}", "--data", "data"],
        stdout=subprocess.PIPE,
    )
    assert server.stdout.readline().startswith(b"listening"), "the server didn't start"
    return server


server = start()
try:
    clients = [socket.create_connection(("127.0.0.1", PORT), timeout=60) for _ in range(100)]
    for client in clients:
        client.sendall(b'add risk R "abc"\n')
    replies = sorted(client.makefile().readline() for client in clients)
    assert replies == ["error id_taken\n"] * 99 + ["ok ba7816bf8f01cfea\n"], replies
    server.terminate()
    assert server.wait(10) == 0, "the server didn't stop cleanly"
finally:
    server.kill()
