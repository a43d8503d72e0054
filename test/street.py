#!/usr/bin/env python3
"""Has the built program, $PROGRAM, finish a long job along a street, beside several kinds of work
that came in later. The one argument is the number of reports in the job."""
import random, sys
from program import run, run_within

count = int(sys.argv[1]) if len(sys.argv) > 1 else 100_000

# A finish needs a tenth of this.
MOST_SECONDS = 12 * count / 100_000


def finish(store, street, later, announcements, orders_left, numbers=range(1, count + 1)):
    """The street grows from one end, so it's all order 1."""
    changes = [f"add {n} {x} {y}" for n, (x, y) in zip(numbers, street, strict=True)]
    changes.append("dispatch 7 1")
    changes += [f"add {n} {x} {y}" for n, (x, y) in enumerate(later, count + 1)]
    run(store, "init --radius 10 --neighbors 1")
    run(store, "apply --group 50000", changes)
    assert run(store, "jobs") == [f"job 7: out since change {count + 1}, {count:,} reports"]
    waiting = [line.split(", from")[0] for line in run(store, "waiting")]
    assert waiting == ([f"order 1: {len(later):,} waiting"] if later else [])

    printed = run_within(MOST_SECONDS, store, "finish 7")
    last = len(changes) + 1
    expected = ["finish 7"] + [f"report {n} closed" for n in sorted(numbers)] + announcements
    assert printed == [f"change {last}: {line}" for line in expected]
    orders = "1 order" if orders_left == 1 else f"{orders_left:,} orders"
    assert run(store, "check") == [f"ok: {len(later):,} open reports, {orders}, {last:,} changes"]


random.seed(1)
end = 10 * count
street = [(x, 0) for x in range(0, end, 10)]
finish("bare", street, [], ["order 1 dissolved"], 0, random.sample(range(1, count + 1), count))

# Each report has about 200 neighbors, which are closed with it.
finish("crowded", [(0, n // 10) for n in range(count)], [], ["order 1 dissolved"], 0)

# A search starts in each cell of the other lane, and they all have to meet.
finish("lane", street, [(x, 10) for x, _ in street], [], 1)

# Many searches end at once, while two long ones go on.
patches = [(x, y) for x in range(0, end, 20) for y in (10, 20)]
beyond = [(x, 0) for n in range(count) for x in (-10 - 10 * n, end + 10 * n)]
pieces = len(patches) // 2 + 2
divisions = [f"order {order} divided from order 1" for order in range(2, pieces + 1)]
finish("patches", street, patches + beyond, divisions, pieces)
