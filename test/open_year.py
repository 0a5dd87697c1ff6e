#!/usr/bin/env python3
"""Has the built program order for a year of weekly trucks and 300 items, with every row open.

Machines differ, so the measure of speed is processor time against that of checking the same orders.
"""
import os
import random
import resource
import subprocess

from sheets import MEALS, day, write

ITEMS, DAYS, MOST_TIMES_SLOWER = 300, 364, 3
rng = random.Random(1)


def run(quantities, *options):
    """Returns the seconds that it took, and the report's sections."""
    write("orders",
          [("truck", day(n), "dinner", item, quantity, lives[item]) for (n, item), quantity in zip(rows, quantities)])
    before = resource.getrusage(resource.RUSAGE_CHILDREN)
    done = subprocess.run([os.environ["PROGRAM"], ".", "--from", str(day(0)), *options],
                          capture_output=True, text=True, timeout=300)
    after = resource.getrusage(resource.RUSAGE_CHILDREN)
    assert done.returncode == 0, (done.returncode, done.stderr, done.stdout[-300:])
    return after.ru_utime + after.ru_stime - before.ru_utime - before.ru_stime, done.stdout.split("\n\n")


# The first 100 items spoil before the next truck, and each has a tinned substitute among the last 100.
lives = ["4 days"] * 100 + ["20 days", "90 days"] * 50 + ["never"] * 100
packs = [rng.choice([1, 12, 500]) for _ in range(ITEMS)]
rows = [(n, item) for n in range(3, DAYS, 7) for item in range(ITEMS)]
write("storage", [])
write("items", [(item, "g", "none", "", packs[item]) for item in range(ITEMS)], ["pack"])
write("stock", [(item, 20_000, day(6)) for item in range(ITEMS)])
write("bookings",
      [(day(n), "breakfast", day(n + 3), "dinner", rng.randint(5, 20), 4, 2) for n in range(0, DAYS, 4)],
      ["a", "b", "c"])
write("menus", [("daily", meal, "all", item, 25) for meal in MEALS for item in range(200)])
write("substitutes", [(item, 400, item + 200, 1, "all") for item in range(100)])

ordering, report = run(["?"] * len(rows), "--order")
table = report.pop(-2).splitlines()
assert table[0] == "What to order, for meals up to Sun 2 Jan 2028" and len(table) == 2 + len(rows), table[:3]

quantities = []
for (_, item), line in zip(rows, table[2:]):
    name, count, quantity = map(int, line.replace(",", "").split()[-4:-1])
    assert name == item and quantity == count * packs[item], line
    quantities.append(quantity)

checking, plain_report = run(quantities)
assert report == plain_report
assert ordering <= MOST_TIMES_SLOWER * checking, f"{ordering:.1f} s, against {checking:.1f} s for the check alone"
