#!/usr/bin/env python3
"""Fills a store with the built program, $PROGRAM, empties it and fills it again, with a commit for
each change. So the second run uses freed pages, and goes on after its checkpoints."""
import os, random, resource, subprocess

PROGRAM = os.environ["PROGRAM"]
COUNT = 5000


def run(*arguments, lines=()):
    command = [PROGRAM, "city", *map(str, arguments)]
    text = "".join(f"{line}\n" for line in lines)
    options = dict(input=text, check=True, stdout=subprocess.PIPE, text=True)
    return subprocess.run(command, **options).stdout


def scattered(numbers):
    return [f"add {n} {random.randrange(10**6)} {random.randrange(10**6)}" for n in numbers]


random.seed(1)
first, second = range(1, COUNT + 1), range(COUNT + 1, 2 * COUNT + 1)
run("init", "--radius", 1, "--neighbors", 2)
run("apply", "--group", COUNT, lines=scattered(first) + [f"close {n}" for n in first])

# These commits come to over 100 MB, but a checkpoint is due once the journal has 16,384 pages.
# The system refuses a write that takes a file much further than that.
most_bytes = (16_384 + 100) * (4096 + 24)
resource.setrlimit(resource.RLIMIT_FSIZE, (most_bytes, most_bytes))
additions = scattered(second)
run("apply", lines=additions)
assert run("reports").splitlines() == [
    f"report {n} at {x} {y}: 0 neighbors, alone" for _, n, x, y in map(str.split, additions)
]
assert run("check") == f"ok: {COUNT:,} open reports, 0 orders, {3 * COUNT:,} changes\n"
