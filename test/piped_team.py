#!/usr/bin/env python3
"""Gives the server its team through a pipe, which can only be read once.

Its roles have to be checked like a file's.
"""
import subprocess

from harness import REVIEWER, Client, Person, server_command

WITH_OLD_TOKEN = Person("rita", "reviewer")

for old_role, exit_code in [(2, 0), (9, 2)]:
    team = f"rita {old_role} {WITH_OLD_TOKEN.token}\nrita 2 {REVIEWER.token}\n"
    server = subprocess.Popen(
        server_command("data", team="/dev/stdin"), stdin=subprocess.PIPE, stdout=subprocess.PIPE
    )
    try:
        server.stdin.write(team.encode())
        server.stdin.close()
        if server.stdout.readline().startswith(b"listening"):
            Client(WITH_OLD_TOKEN)
            server.terminate()
        assert server.wait(10) == exit_code
    finally:
        server.kill()
