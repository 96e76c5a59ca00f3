#!/usr/bin/env python3
"""Runs the example in README.md, and expects what it shows, apart from the times."""
import os
import re
import subprocess

from harness import PORT


def commands_and_output(block):
    lines = block.replace("127.0.0.1:9000", f"127.0.0.1:{PORT}").replace("/9000", f"/{PORT}")
    lines = lines.splitlines(keepends=True)
    commands = [line[2:] for line in lines if line.startswith("$ ")]
    return commands, "".join(line for line in lines if not line.startswith("$ "))


def without_times(text):
    return re.sub(r"\d{4}-\d\d-\d\dT[\d:.]+Z", "TIME", text)


with open(os.path.join(os.path.dirname(__file__), "..", "README.md")) as readme:
    first_block, *other_blocks = re.findall(r"```console\n(.*?)```", readme.read(), re.DOTALL)
(build, write_team, start), listening = commands_and_output(first_block)
requests, replies = commands_and_output("".join(other_blocks))

# The server has been built already.
assert build == "stet build\n"
os.mkdir("tmp")
os.symlink(os.environ["PROGRAM"], "tmp/main")

server = subprocess.Popen(
    ["bash", "-c", f"{write_team}exec {start}"], stdout=subprocess.PIPE, text=True
)
try:
    assert server.stdout.readline() == listening
    heard = subprocess.check_output(["bash", "-c", "".join(requests)], text=True, timeout=60)
    assert without_times(heard) == without_times(replies), heard
finally:
    server.kill()
    server.wait()
