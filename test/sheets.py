"""Writes a camp's sheets in the current folder, for the scripts beside this one."""
import csv
import datetime

MEALS = ("breakfast", "lunch", "dinner")

HEADINGS = {
    "storage": "store,litres",
    "items": "item,unit,store,litres each",
    "stock": "item,quantity,expires",
    "orders": "delivery,due,first meal,item,quantity,expires",
    "bookings": "arrives,first meal,leaves,last meal",
    "menus": "day,meal,diets,item,per guest",
    "substitutes": "item,quantity,substitute,substitute quantity,suits",
}


def day(number):
    """Day 0 is a Monday."""
    return datetime.date(2027, 1, 4) + datetime.timedelta(number)


def write(name, rows, more_headings=()):
    with open(f"{name}.csv", "w", newline="") as file:
        csv.writer(file).writerows([[*HEADINGS[name].split(","), *more_headings], *rows])
