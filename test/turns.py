#!/usr/bin/env python3
"""Has callers of the built program, $PROGRAM, run one command after another on a store of 100,000
reports. A command of the other kind still has to get its turn."""
import fcntl, itertools, os, subprocess, time
from concurrent.futures import ThreadPoolExecutor
from program import run, start

CALLERS = 4
numbers = itertools.count(100_001)


def seconds_for(command, lines=()):
    began = time.monotonic()
    run("city", command, lines, timeout=30)
    return time.monotonic() - began


def check():
    return seconds_for("check")


def add():
    number = next(numbers)
    return seconds_for(f"add {number} {10 * number} 0")


def load():
    batch = itertools.islice(numbers, 5000)
    return seconds_for("apply --group 5000", [f"add {n} {10 * n} 0" for n in batch])


def report():
    return seconds_for("report 1")


def try_among(repeated, command):
    times, is_over = [], False

    def caller():
        while not is_over:
            times.append(repeated())

    with ThreadPoolExecutor(CALLERS) as pool:
        callers = []
        try:
            for _ in range(CALLERS):
                callers.append(pool.submit(caller))
                time.sleep(0.13)
            usual = max(repeated() for _ in range(3))
            waits = [command() for _ in range(5)]
        finally:
            is_over = True
        for each in callers:
            each.result()

    # It's two seconds, unless the machine is so busy that the callers' own commands are slow.
    print(f"{command.__name__} among {len(times)} of {repeated.__name__}: {max(waits):.2f} s")
    assert max(waits) < max(2, 5 * usual)


run("city", "init --radius 10 --neighbors 1", timeout=30)
run("city", "apply --group 10000", [f"add {n} {10 * n} 0" for n in range(1, 100_001)], timeout=30)
try_among(check, add)
try_among(load, report)

# The folder's lock stands for a long query, of any build. A change waits for that, and a new query
# waits for the change until that's killed.
folder = os.open("city", os.O_RDONLY)
fcntl.flock(folder, fcntl.LOCK_SH)
report()
change = start("city", "close 1")
try:
    for _ in range(30):
        run("city", "report 1", timeout=1)
        time.sleep(0.1)
    raise AssertionError("queries keep going ahead of the change")
except subprocess.TimeoutExpired:
    assert change.poll() is None
finally:
    change.kill()
    change.wait()
report()
os.close(folder)
add()
assert os.listdir("city") == ["pages"]
