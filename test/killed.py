#!/usr/bin/env python3
"""Kills an apply of the built program, $PROGRAM, and tries copies of the store that it leaves: with
eight checks at once, and with harm to its journal."""
import os, pathlib, shutil, signal, subprocess
import program


def start(store, command, **options):
    pipes = dict(stdout=subprocess.PIPE, stderr=subprocess.PIPE, text=True)
    return program.start(store, command, **pipes, **options)


def finish(process):
    return (*process.communicate(timeout=60), process.returncode)


def copy_store():
    shutil.rmtree("copy", ignore_errors=True)
    shutil.copytree("city", "copy")


def files_of_copy():
    return {path.name: path.read_bytes() for path in pathlib.Path("copy").iterdir()}


assert finish(start("city", "init --radius 10 --neighbors 1")) == ("", "", 0)
pathlib.Path("changes").write_text("".join(f"add {n} {n // 2}00 0\n" for n in range(1, 50_000)))
with open("changes") as changes:
    writer = start("city", "apply", stdin=changes)

# It's stopped for a look first, since there's little or no journal just after a checkpoint.
printed, journal, left = "", b"", pathlib.Path("city/journal")
while len(journal) < 1_000_000:
    writer.send_signal(signal.SIGCONT)
    printed += "".join(writer.stdout.readline() for _ in range(300))
    writer.send_signal(signal.SIGSTOP)
    assert os.WIFSTOPPED(os.waitpid(writer.pid, os.WUNTRACED)[1])
    journal = left.read_bytes() if left.exists() else b""
writer.kill()
printed += writer.stdout.read()
assert writer.wait() == -9

copy_store()
assert finish(start("copy", "log"))[0].startswith(printed)
alone = finish(start("copy", "check"))
assert alone[0].startswith("ok: ") and alone[1:] == ("", 0)
for _ in range(15):
    copy_store()
    results = [finish(check) for check in [start("copy", "check") for _ in range(8)]]
    assert results == [alone] * 8, results

half = len(journal) // 2
for harmed in [journal[:half], journal[:half].ljust(len(journal), b"\0")]:
    copy_store()
    pathlib.Path("copy/journal").write_bytes(harmed)
    before = files_of_copy()
    for command in ["check", "close 1"]:
        out, error, code = finish(start("copy", command))
        assert (out, code) == ("", 4) and "the store is damaged" in error, error
        assert files_of_copy() == before
