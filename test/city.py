#!/usr/bin/env python3
"""Loads a city into the built program, $PROGRAM, killing it along the way, and compares the result
with a calculation of its own. The one argument is the number of reports."""
import collections, math, random, subprocess, sys
from program import run, start

RADIUS, NEIGHBORS = 30, 3
count = int(sys.argv[1]) if len(sys.argv) > 1 else 60_000

# At five neighbors each, clusters are large and thin, so closures often divide them.
random.seed(1)
half = int(math.sqrt(count * math.pi * RADIUS**2 / 5) / 2)
places = {n: (random.randint(-half, half), random.randint(-half, half)) for n in range(1, count + 1)}
changes = [f"add {n} {x} {y}" for n, (x, y) in random.sample(list(places.items()), count)]
for n in random.sample(list(places), count // 5):
    changes.append(f"close {n}")
    del places[n]
with open("changes", "w") as file:
    file.writelines(f"{change}\n" for change in changes)

# Each run is sent all the changes, and is killed after it has printed so many new lines.
run("city", f"init --radius {RADIUS} --neighbors {NEIGHBORS}")
printed = []
for group, lines in [(1, 10), (1, 3000), (100, count // 3), (1000, count // 3), (10_000, None)]:
    with open("changes") as file:
        options = dict(stdin=file, stdout=subprocess.PIPE, text=True)
        process = start("city", f"apply --group {group}", **options)
    earlier = len(printed)
    for line in process.stdout:
        if line.startswith("change") and line.endswith("\n"):
            printed.append(line.removesuffix("\n"))
        if len(printed) - earlier == lines:
            process.kill()
    assert process.wait() == (0 if lines is None else -9)

log = run("city", "log")
assert len(set(log)) == len(log) and len(set(printed)) == len(printed), "a line came twice"
assert set(printed) <= set(log), "something that was printed is lost"
assert [line.split(": ")[1] for line in log if "order" not in line] == changes
for word in ["created", "merged", "divided", "dissolved"]:
    assert any(word in line for line in log), f"nothing was {word}"

squares = collections.defaultdict(list)
for n, (x, y) in places.items():
    squares[x // RADIUS, y // RADIUS].append(n)

near = {}  # Each report's neighbors, nearest first.
for n, (x, y) in places.items():
    around = [(x // RADIUS + i, y // RADIUS + j) for i in (-1, 0, 1) for j in (-1, 0, 1)]
    others = [m for square in around for m in squares.get(square, []) if m != n]
    gaps = sorted(((x - places[m][0]) ** 2 + (y - places[m][1]) ** 2, m) for m in others)
    near[n] = [m for gap, m in gaps if gap <= RADIUS**2]

# A cluster takes its order's number from the program's line for its first core.
shown = dict(zip(sorted(places), run("city", "reports"), strict=True))
cores = {n for n in places if len(near[n]) >= NEIGHBORS}
order_of, orders = {}, []
for first in sorted(cores):
    if first not in order_of:
        orders.append(shown[first].split()[-1])
        waiting = [first]
        while waiting:
            n = waiting.pop()
            if n not in order_of:
                order_of[n] = orders[-1]
                waiting += [m for m in near[n] if m in cores]
assert len(set(orders)) == len(orders), "two clusters share an order"

for n, (x, y) in places.items():
    core = next((m for m in near[n] if m in cores), None)
    if n in cores:
        role = f"core of order {order_of[n]}"
    else:
        role = f"attached to core {core} of order {order_of[core]}" if core else "alone"
    noun = "neighbor" if len(near[n]) == 1 else "neighbors"
    assert shown[n] == f"report {n} at {x} {y}: {len(near[n]):,} {noun}, {role}", shown[n]

totals = f"ok: {len(places):,} open reports, {len(orders):,} orders, {len(changes):,} changes"
assert run("city", "check") == [totals]
