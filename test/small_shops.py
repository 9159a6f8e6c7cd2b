#!/usr/bin/env python3
"""Runs the built program with --min-run 3 on two years of 2,000 shops that serve one to five households a day.

Any few figures of theirs match all over the district. The review has to take seconds of the processor's
time, and to name just the two shops that copy.
"""
import datetime
import os
import random
import re
import subprocess

MOST_SECONDS = 30
DAYS = [datetime.date(2024, 4, 1) + datetime.timedelta(days) for days in range(730)]
OPEN = [str(day) for day in DAYS if day.weekday() != 6]
random.seed(1)


def write(name, header, rows):
    with open(name, "w") as file:
        file.write(header + "\n")
        file.writelines(row + "\n" for row in rows)


def days_of(month):
    return [day for day in OPEN if day.startswith(month)]


shops = [{day: 35 * random.randint(1, 5) for day in OPEN} for _ in range(2000)]

# S0 copies a page in order, and S1 date by date. No figure on them is round, or the same as the last.
for number, source in [(0, shops[2]), (1, shops[3])]:
    kg = 0
    for day in days_of("2025-10"):
        kg = source[day] = random.choice([it for it in (35, 70, 105, 140) if it != kg])
    for at, day in enumerate(days_of("2026-03")):
        shops[number][day] = source.get(days_of("2025-10")[at] if number == 0 else "2025-10" + day[7:], 0)
    for day in days_of("2026-02"):
        shops[number][day] = 35 * random.randint(6, 9)

write("shops.csv", "shop,open_days", (f"S{number},Mon-Sat" for number in range(len(shops))))
write("closures.csv", "shop,from,to", [])
write("entitlements.csv", "grain,kg", ["rice,35"])
write("stock.csv", "shop,grain,date,kg", [])
write("deliveries.csv", "shop,grain,date,kg", [])
write("returns.csv", "shop,grain,date,kg", (
    f"S{number},rice,{day},{kg}" for number, shop in enumerate(shops) for day, kg in shop.items()))

command = [os.environ["PROGRAM"], ".", "--month", "2026-03", "--min-run", "3"]
run = subprocess.run(command, capture_output=True, text=True)
assert re.findall(r"^ +\d+  (S\d+) ", run.stdout, re.M) == ["S0", "S1"], run.stdout[:500] + run.stderr
assert re.findall(r"match those of (S\d+)", run.stdout) == ["S2", "S3"]
assert os.times().children_user <= MOST_SECONDS, f"it took {os.times().children_user:.0f} s"
