#!/usr/bin/env python3
"""Has callers of the built program, $PROGRAM, run one command after another on a store of 100,000
reports. A command of the other kind still has to get its turn."""
import itertools, os, subprocess, time
from concurrent.futures import ThreadPoolExecutor

PROGRAM = os.environ["PROGRAM"]
CALLERS = 4
numbers = itertools.count(100_001)


def run(command, changes=""):
    """Returns how many seconds it took."""
    start = time.monotonic()
    options = dict(input=changes, check=True, stdout=subprocess.DEVNULL, text=True, timeout=30)
    subprocess.run([PROGRAM, "city", *command.split()], **options)
    return time.monotonic() - start


def check():
    return run("check")


def add():
    number = next(numbers)
    return run(f"add {number} {10 * number} 0")


def try_among(repeated, command):
    times, is_over = [], False

    def caller():
        while not is_over:
            times.append(repeated())

    with ThreadPoolExecutor(CALLERS) as pool:
        callers = []
        try:
            for _ in range(CALLERS):
                callers.append(pool.submit(caller))
                time.sleep(0.13)
            usual = max(repeated() for _ in range(3))
            waits = [command() for _ in range(5)]
        finally:
            is_over = True
        for each in callers:
            each.result()

    # It's two seconds, unless the machine is so busy that the callers' own commands are slow.
    print(f"{command.__name__} among {len(times)} of {repeated.__name__}: {max(waits):.2f} s")
    assert max(waits) < max(2, 5 * usual)


run("init --radius 10 --neighbors 1")
run("apply --group 10000", "".join(f"add {n} {10 * n} 0\n" for n in range(1, 100_001)))
try_among(check, add)
