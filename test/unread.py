#!/usr/bin/env python3
"""Gives each command of the built program, $PROGRAM, a pipe that's full and that nobody is reading
yet. Other commands still have to get their turn, and no output may be lost."""
import contextlib, os, resource, shutil, subprocess, time

PROGRAM = os.environ["PROGRAM"]
CHANGES = "".join(f"add {n} {n} 0\n" for n in range(2, 200))


def start(store, command, changes, stdout=subprocess.PIPE):
    process = subprocess.Popen(
        [PROGRAM, store, *command.split()], stdin=subprocess.PIPE, stdout=stdout
    )
    with process.stdin:
        process.stdin.write(changes.encode())
    return process


def run(store, command):
    command = [PROGRAM, store, *command.split()]
    return subprocess.run(command, check=True, stdout=subprocess.PIPE, timeout=30).stdout


def full_pipe():
    reading, writing = os.pipe()
    os.set_blocking(writing, False)
    filled = 0
    with contextlib.suppress(BlockingIOError):
        while True:
            filled += os.write(writing, bytes(4096))
    os.set_blocking(writing, True)
    return reading, writing, filled


def try_unread(command, changes=""):
    for store in ["read", "unread"]:
        shutil.rmtree(store, ignore_errors=True)
        run(store, "init --radius 1 --neighbors 0")
        run(store, "add 1 0 0")
    usual = start("read", command, changes)
    expected = (usual.stdout.read(), usual.wait())

    reading, writing, filled = full_pipe()
    process = start("unread", command, changes, stdout=writing)
    os.close(writing)
    try:
        # A repeat takes a writer's turn. The pause lets the command take its own first.
        time.sleep(0.2)
        deadline = time.monotonic() + 30
        while run("unread", "log") != run("read", "log"):
            assert time.monotonic() < deadline, f"{command} didn't make its changes"
        run("unread", "add 1 0 0")
        with open(reading, "rb") as pipe:
            assert (pipe.read()[filled:], process.wait()) == expected, command
    finally:
        process.kill()


QUERIES = ["orders", "order 1", "reports", "report 1", "log", "settings", "check"]
for command in QUERIES + ["add 2 0 0", "close 1"]:
    try_unread(command)
for command in ["apply", "apply --group 50"]:
    try_unread(command, CHANGES)
    try_unread(command, CHANGES + "close 999\n")

# This one fails halfway, when its journal gets too large, and still prints what it has committed.
resource.setrlimit(resource.RLIMIT_FSIZE, (500_000, 500_000))
try_unread("apply", CHANGES)
assert 1 < run("unread", "log").count(b"add") < 100
