#!/usr/bin/env python3
"""Times the built program on a year in which fresh food runs out every week, and a staple stands in.

Machines differ, so the measure is processor time against that of the same camp with no substitutes.
"""
import os
import random
import resource
import subprocess

from sheets import MEALS, day, write

WEEKS, MOST_TIMES_SLOWER = 52, 80


def run(substitutes):
    """Returns the seconds that it took, and the report."""
    write("substitutes", substitutes)
    before = resource.getrusage(resource.RUSAGE_CHILDREN)
    done = subprocess.run([os.environ["PROGRAM"], ".", "--from", str(day(0))],
                          capture_output=True, text=True, timeout=300)
    after = resource.getrusage(resource.RUSAGE_CHILDREN)
    assert done.returncode in (0, 1), (done.returncode, done.stderr)
    return after.ru_utime + after.ru_stime - before.ru_utime - before.ru_stime, done.stdout


def check(opening, orders):
    """Returns the seconds with a substitute, the seconds without, and the report with it.

    The menus need 21,000 g a week each of rice and potatoes, and only 9,000 g of potatoes come.
    `opening` is the stock of rice, and `orders` has each week's quantity of it and when that expires.
    """
    write("storage", [])
    write("items", [(item, "g", "none", "") for item in ("potatoes", "rice")])
    write("stock", [("rice", opening, "never")])
    write("orders",
          [("truck", day(7 * week), "breakfast", *goods)
           for week, rice in enumerate(orders) for goods in (("potatoes", 9000, "3 days"), ("rice", *rice))])
    write("bookings", [(day(0), "breakfast", day(7 * WEEKS - 1), "dinner", 20)], ["standard"])
    write("menus", [("daily", meal, "all", item, 50) for meal in MEALS for item in ("potatoes", "rice")])
    plain, _ = run([])
    seconds, report = run([("potatoes", 1, "rice", 1, "all")])
    return seconds, plain, report


def expect_quick(name, seconds, plain):
    assert seconds <= MOST_TIMES_SLOWER * plain, f"{name}: {seconds:.2f} s, against {plain:.2f} s with no substitutes"


seconds, plain, report = check(100_000, [(35_000, "never")] * WEEKS)
assert f" {WEEKS * 12_000:,} g rice " in report and "The stores will last" in report, report
expect_quick("rice to spare", seconds, plain)

# However the rice is ordered, working out how much of it is spare mustn't swamp the rest of the check.
rng = random.Random(1)
times = [
    check(opening, [(rng.randint(weekly * 3 // 4, weekly * 5 // 4), rng.choice(lives)) for _ in range(WEEKS)])[:2]
    for opening, weekly in [(0, 20_000), (100_000, 45_000), (3_000_000, 5_000)]
    for lives in (["never"], ["90 days"], ["5 days", "20 days", "never"])
]
expect_quick("any orders", *map(sum, zip(*times)))
