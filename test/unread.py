#!/usr/bin/env python3
"""Gives each command of the built program, $PROGRAM, a pipe that's full and that nobody is reading
yet. Other commands still have to get their turn, and no output may be lost."""
import contextlib, os, resource, shutil, subprocess, time
from program import run, start

CHANGES = "".join(f"add {n} {n} 0\n" for n in range(2, 200))
PATIENCE = 30  # seconds


def start_with_input(store, command, changes, stdout):
    process = start(store, command, stdin=subprocess.PIPE, stdout=stdout)
    with process.stdin:
        process.stdin.write(changes.encode())
    return process


def full_pipe():
    reading, writing = os.pipe()
    os.set_blocking(writing, False)
    filled = 0
    with contextlib.suppress(BlockingIOError):
        while True:
            filled += os.write(writing, bytes(4096))
    os.set_blocking(writing, True)
    return reading, writing, filled


def try_unread(command, changes=""):
    for store in ["read", "unread"]:
        shutil.rmtree(store, ignore_errors=True)
        run(store, "init --radius 1 --neighbors 0", timeout=PATIENCE)
        run(store, "add 1 0 0", timeout=PATIENCE)
    usual = start_with_input("read", command, changes, subprocess.PIPE)
    expected = (usual.stdout.read(), usual.wait())

    reading, writing, filled = full_pipe()
    process = start_with_input("unread", command, changes, writing)
    os.close(writing)
    try:
        # A repeat takes a writer's turn. The pause lets the command take its own first.
        time.sleep(0.2)
        deadline = time.monotonic() + PATIENCE
        while run("unread", "log", timeout=PATIENCE) != run("read", "log", timeout=PATIENCE):
            assert time.monotonic() < deadline, f"{command} didn't make its changes"
        run("unread", "add 1 0 0", timeout=PATIENCE)
        with open(reading, "rb") as pipe:
            assert (pipe.read()[filled:], process.wait()) == expected, command
    finally:
        process.kill()


QUERIES = ["orders", "order 1", "reports", "report 1", "log", "settings", "check"]
for command in QUERIES + ["add 2 0 0", "close 1"]:
    try_unread(command)
for command in ["apply", "apply --group 50"]:
    try_unread(command, CHANGES)
    try_unread(command, CHANGES + "close 999\n")

# This one fails halfway, when its journal gets too large, and still prints what it has committed.
resource.setrlimit(resource.RLIMIT_FSIZE, (500_000, 500_000))
try_unread("apply", CHANGES)
assert 1 < sum("add" in line for line in run("unread", "log", timeout=PATIENCE)) < 100
