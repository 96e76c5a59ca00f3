#!/usr/bin/env python3
"""Runs the built server on real sockets and a real disk."""
import os
import socket
import subprocess

PORT = int(os.environ["PORT"])
TOKEN = os.urandom(16).hex()


def start():
    with open("team", "w") as team:
        team.write(f"rita 2 {TOKEN}\n")
    server = subprocess.Popen(
        [os.environ["PROGRAM"], "--listen", f"127.0.0.1:{PORT}", "--data", "data", "--team", "team"],
        stdout=subprocess.PIPE,
    )
    assert server.stdout.readline().startswith(b"listening"), "the server didn't start"
    return server


server = start()
try:
    clients = [socket.create_connection(("127.0.0.1", PORT), timeout=60) for _ in range(100)]
    for client in clients:
        client.sendall(f'login {TOKEN}\nadd risk R "abc"\n'.encode())
        client.shutdown(socket.SHUT_WR)
    replies = sorted(client.makefile().readlines()[1] for client in clients)
    assert replies == ["error id_taken\n"] * 99 + ["ok ba7816bf8f01cfea\n"], replies
    server.terminate()
    assert server.wait(10) == 0, "the server didn't stop cleanly"
finally:
    server.kill()
