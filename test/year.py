#!/usr/bin/env python3
"""Runs the built program on a year of weekly trucks and 300 items, and checks its stock table."""
import os
import random
import re
import subprocess

from sheets import MEALS, day, write

ITEMS, DAYS, GUESTS, PORTION, DISHES = 300, 364, [20, 4, 2, 2, 2], 50, 25
rng = random.Random(1)


meals = [(day(n).strftime("%a"), meal) for n in range(7) for meal in MEALS]
weekly = 4000
orders = [
    ("truck", day(n), "dinner", item, rng.randint(weekly // 2, weekly * 3 // 2),
     rng.choice(["5 days", "20 days", "never"]))
    for n in range(3, DAYS, 7) for item in range(ITEMS)
]
write("storage", [("freezer", 5000)])
write("items", [(item, "g", "freezer", 0.001) for item in range(ITEMS)])
write("stock", [(item, weekly, "never") for item in range(ITEMS)])
write("orders", orders)
write("bookings",
      [(day(n), "breakfast", day(n + 3), "dinner", *GUESTS) for n in range(0, DAYS, 4)], ["a", "b", "c", "d", "e"])
write("menus",
      [(*meal, "all", (at * DISHES + dish) % ITEMS, PORTION)
       for at, meal in enumerate(meals) for dish in range(DISHES)])
write("substitutes",
      [(item, 1, (item + step) % ITEMS, 1, rng.choice(["all", "a/b", "c"]))
       for item in range(ITEMS) for step in (37, 74)])

run = subprocess.run([os.environ["PROGRAM"], ".", "--from", str(day(0))],
                     capture_output=True, text=True, timeout=300)
assert run.returncode == 1, (run.returncode, run.stderr)
sections = {part.split("\n")[0]: part.splitlines()[2:] for part in run.stdout.split("\n\n")}
assert sum(title.startswith("If truck") for title in sections) == 52

stock = sections["Stock, with every delivery on time"]
assert len(stock) == ITEMS
all_eaten = 0
for item, line in enumerate(stock):
    opening, delivered, eaten, spoiled, left = map(int, line.replace(",", "").split()[2:])
    assert opening == weekly and delivered == sum(order[4] for order in orders[item::ITEMS]), line
    assert opening + delivered == eaten + spoiled + left, line
    all_eaten += eaten

# Every substitute here is one for one, so each gram on the menus is either eaten or reported short.
all_short = sum(int(re.search(r"([\d,]+) g", line)[1].replace(",", ""))
                for line in sections["Meals that fail"])
assert all_eaten + all_short == DAYS * 3 * DISHES * PORTION * sum(GUESTS)

# Ten small freezers overflow into a container that has food of its own. Only what fits may change.
write("storage", [*((f"freezer {n}", 1, "container") for n in range(10)), ("container", 1_000_000, "")], ["overflow"])
write("items", [(item, "g", f"freezer {item % 10}" if item % 3 else "container", 0.001) for item in range(ITEMS)])
spilled = subprocess.run(run.args, capture_output=True, text=True, timeout=300)
assert spilled.returncode == 1 and "won't fit" not in spilled.stdout, spilled.stderr
after = {part.split("\n")[0]: part.splitlines()[2:] for part in spilled.stdout.split("\n\n")}
assert len(after["Deliveries that need an overflow store"]) == 52 * 10
for title in ("Stock, with every delivery on time", "Meals that fail",
              "Shortfalls that substitutes cover", "Likely waste"):
    assert after[title] == sections[title], title
