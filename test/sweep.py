#!/usr/bin/env python3
"""Has the built program, $PROGRAM, sweep large stores and finish the jobs, with radii from the
smallest up. The one argument is the number of reports in each store."""
import random, sys
from program import run, run_within

count = int(sys.argv[1]) if len(sys.argv) > 1 else 100_000
EDGE = 1_000_000_000
MOST_SECONDS = 10 * count / 100_000


def timed(store, change):
    """Returns the change's lines, without its number."""
    return [line.split(": ")[1] for line in run_within(MOST_SECONDS, store, change)]


def sweep(store, radius, places, part):
    """Sweeps a part of the map and then all of it, and finishes both jobs."""
    reports = dict(zip(random.sample(range(1, count + 1), count), places, strict=True))
    run(store, f"init --radius {radius} --neighbors 1")
    run(store, "apply --group 50000", [f"add {n} {x} {y}" for n, (x, y) in reports.items()])
    orders = run(store, "orders")

    jobs = {}
    for job, (x1, y1, x2, y2) in enumerate([part, (-EDGE, -EDGE, EDGE, EDGE)], 1):
        jobs[job] = sorted(n for n, (x, y) in reports.items() if x1 <= x <= x2 and y1 <= y <= y2)
        change = f"sweep {job} {x1} {y1} {x2} {y2}"
        assert timed(store, change) == [change] + [f"report {n} assigned" for n in jobs[job]]
        for n in jobs[job]:
            del reports[n]

    assert run(store, "orders") == orders and run(store, "waiting") == []
    for job, given in jobs.items():
        run(store, "check")
        printed = [line for line in timed(store, f"finish {job}") if not line.startswith("order ")]
        assert printed == [f"finish {job}"] + [f"report {n} closed" for n in given]

    assert run(store, "check") == [f"ok: 0 open reports, 0 orders, {count + 4:,} changes"]


random.seed(1)
scattered = [(random.randint(-EDGE, EDGE), random.randint(-EDGE, EDGE)) for _ in range(count)]

# The map is two billion cells wide, and each report stands alone.
sweep("lone", 1, scattered, (-EDGE, scattered[0][1], EDGE, scattered[0][1]))

# The cells are wide, and there are thousands of orders.
sweep("wide", 4_000_000, scattered, (-EDGE // 2, -EDGE // 2, EDGE // 2, EDGE // 2))

# A sweep along an avenue takes the middle of each side street, so its finish divides them all.
side_streets = [(n // 5 * 100, n % 5 * 10) for n in range(count)]
sweep("avenue", 10, side_streets, (0, 20, EDGE, 20))
