#!/usr/bin/env python3
"""Runs the built program on districts whose shops serve only so many households a day.

Each shop is at its limit for the first days of a month, and then tails off. Whatever the limit, honest
shops may be named in at most one review in ten. Of shops that copy a whole month, most have to be named,
and the rest listed.
"""
import datetime
import os
import random
import re
import subprocess

DAYS = [datetime.date(2025, 10, 1) + datetime.timedelta(days) for days in range(182)]
OPEN = [day for day in DAYS if day.weekday() != 6]
REVIEWS = 20
COPIERS = 50
random.seed(1)


def a_fifth_of(households):
    """How many come today, if each does so with a chance of one in five."""
    count, chance = 0, 0.8 ** households
    left = random.random() - chance
    while left > 0 and count < households:
        chance *= (households - count) / (count + 1) / 4
        count += 1
        left -= chance
    return count


def honest_shop(limit):
    households = random.randint(300, 450)
    left, kg = {day.month: households for day in OPEN}, {}
    for day in OPEN:
        served = min(limit, a_fifth_of(left[day.month]))
        left[day.month] -= served
        kg[day] = 35 * served
    return kg


def write(name, header, rows):
    with open(name, "w") as file:
        file.write(header + "\n")
        file.writelines(row + "\n" for row in rows)


def review_march(shops):
    """The numbers of the shops that are named, and of those where copying may be missed."""
    dates = [str(day) for day in OPEN]
    write("shops.csv", "shop,open_days", (f"S{number},Mon-Sat" for number in range(len(shops))))
    write("returns.csv", "shop,grain,date,kg", (
        f"S{number},rice,{date},{kg}" for number, shop in enumerate(shops) for date, kg in zip(dates, shop.values())))
    run = subprocess.run([os.environ["PROGRAM"], ".", "--month", "2026-03"], capture_output=True, text=True)
    named = re.findall(r"^ +\d+  S(\d+) ", run.stdout, re.M)
    assert run.returncode == (1 if named else 0), run.stderr
    missed = "".join(part for part in run.stdout.split("\n\n") if "Copying may be missed" in part)
    return set(map(int, named)), set(map(int, re.findall(r"S(\d+)", missed)))


def days_of(month):
    return [day for day in OPEN if day.month == month]


write("closures.csv", "shop,from,to", [])
write("entitlements.csv", "grain,kg", ["rice,35"])
write("stock.csv", "shop,grain,date,kg", [])
write("deliveries.csv", "shop,grain,date,kg", [])

faults = []
for size, limits in [(600, [24]), (100, [24]), (30, [24]), (100, [18]), (100, [32]), (100, range(21, 29))]:
    districts = ([honest_shop(random.choice(limits)) for _ in range(size)] for _ in range(REVIEWS))
    wrong = sum(bool(review_march(shops)[0]) for shops in districts)
    if wrong > REVIEWS / 10:
        faults.append(f"{size} honest shops with limits of {list(limits)}: {wrong} of {REVIEWS} reviews named one")

# February is two open days shorter than March, so its copiers end with two figures of their own.
for month, shops_apart in [(1, 0), (1, COPIERS), (2, 0), (2, COPIERS), (3, COPIERS)]:
    shops = [honest_shop(24) for _ in range(600)]
    copiers = set(range(COPIERS))
    for number in copiers:
        for day, source in zip(days_of(3), days_of(month)):
            shops[number][day] = shops[number + shops_apart][source]
    named, listed = review_march(shops)
    if len(copiers & named) <= COPIERS / 2 or copiers - named - listed:
        faults.append(f"copies of month {month}, {shops_apart} shops apart: {len(copiers & named)} named, "
                      f"and {len(copiers - named - listed)} neither named nor listed")

assert not faults, "\n".join(faults)
