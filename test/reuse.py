#!/usr/bin/env python3
"""Fills a store with the built program, $PROGRAM, empties it and fills it again, with a commit for
each change. So the second run uses freed pages, and goes on after its checkpoints."""
import random, resource
from program import run

COUNT = 5000


def scattered(numbers):
    return [f"add {n} {random.randrange(10**6)} {random.randrange(10**6)}" for n in numbers]


random.seed(1)
first, second = range(1, COUNT + 1), range(COUNT + 1, 2 * COUNT + 1)
run("city", "init --radius 1 --neighbors 2")
run("city", f"apply --group {COUNT}", scattered(first) + [f"close {n}" for n in first])

# These commits come to over 100 MB, but a checkpoint is due once the journal has 16,384 pages.
# The system refuses a write that takes a file much further than that.
most_bytes = (16_384 + 100) * (4096 + 24)
resource.setrlimit(resource.RLIMIT_FSIZE, (most_bytes, most_bytes))
additions = scattered(second)
run("city", "apply", additions)
assert run("city", "reports") == [
    f"report {n} at {x} {y}: 0 neighbors, alone" for _, n, x, y in map(str.split, additions)
]
assert run("city", "check") == [f"ok: {COUNT:,} open reports, 0 orders, {3 * COUNT:,} changes"]
