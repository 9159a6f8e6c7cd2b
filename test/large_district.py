#!/usr/bin/env python3
"""Runs the built program on a year of a large district, whose shops are honest but for a few.

It expects just those few to be named, and looks each cited pair of rows up in returns.csv. Then it
adds a count for every week, and expects just two more. Last, it prints just the first shop's evidence.
"""
import datetime
import os
import random
import re
import subprocess
import sys

SHOPS = int(sys.argv[1]) if len(sys.argv) > 1 else 2000
YEAR = [datetime.date(2026, 1, 1) + datetime.timedelta(days) for days in range(365)]
OPEN = [day for day in YEAR if day.weekday() != 6]
DECEMBER = [day for day in OPEN if day.month == 12]
random.seed(1)


def honest_kg(number, grain, day):
    """Households come most often early in the month. One shop in twenty has a daily quota."""
    usual = 3 + number % 40
    if number % 20 == 19:
        return 35 * usual
    households = max(0, round(random.gauss(usual * (1.3 - day.day / 50), usual ** 0.5)))
    if grain == "rice":
        return 35 * households
    return 5 * round(households * random.uniform(3.5, 5.5))


def write(name, header, rows):
    with open(name, "w") as file:
        file.write(header + "\n")
        file.writelines(",".join(map(str, row)) + "\n" for row in rows)


registers = {
    (f"S{number}", grain): {day: honest_kg(number, grain, day) for day in OPEN}
    for number in range(SHOPS)
    for grain in ("rice", "wheat")
}

# Each month's delivery is just what the month issues, so stock runs down to exactly 0.
late = {("S14", "wheat"): 3}
missing = {("S15", "rice"): 35}
for day, source in zip(DECEMBER, OPEN):
    registers["S10", "rice"][day] = registers["S10", "rice"][source]
for day in DECEMBER[5:19]:
    registers["S11", "wheat"][day] = registers["S12", "wheat"][day]
for day in DECEMBER:
    registers["S13", "wheat"][day] = 5 * random.randint(70, 74)

deliveries = []
for key, days in registers.items():
    for month in range(1, 13):
        kg = sum(figure for day, figure in days.items() if day.month == month)
        delay, lost = (late.get(key, 0), missing.get(key, 0)) if month == 12 else (0, 0)
        deliveries.append((*key, datetime.date(2026, month, 1 + delay), kg - lost))

returns = [(*key, str(day), days[day]) for day in OPEN for key, days in registers.items()]
write("shops.csv", "shop,open_days", ((f"S{number}", "Mon-Sat") for number in range(SHOPS)))
write("closures.csv", "shop,from,to", [])
write("entitlements.csv", "grain,kg,per", [
    ("rice", 35, "household"), ("wheat", 35, "household"), ("wheat", 5, "person")])
write("stock.csv", "shop,grain,date,kg", ((*key, YEAR[0], 0) for key in registers))
write("deliveries.csv", "shop,grain,date,kg", deliveries)
write("returns.csv", "shop,grain,date,kg", returns)


def review_december(*options):
    command = [os.environ["PROGRAM"], ".", "--month", "2026-12", *options]
    run = subprocess.run(command, capture_output=True, text=True)
    assert run.returncode == 1, run.stderr
    return run, dict(re.findall(r"^ +\d+  (S\d+) +(.+)$", run.stdout, re.M))


run, named = review_december()
assert named == {
    "S10": "copied run",
    "S11": "copied run",
    "S12": "copied run",
    "S13": "uniform figures",
    "S14": "issues ahead of a delivery",
    "S15": "issues exceed stock",
}, named
assert "by up to 35 kg" in run.stdout

pairs = re.findall(r"^ +(2026\S+) +(\d+) +([\d,]+)  (2026\S+) +(\d+)", run.stdout, re.M)
assert len(pairs) >= len(DECEMBER) + 2 * 14, len(pairs)
for date, row, kg, source_date, source_row in pairs:
    figure = int(kg.replace(",", ""))
    assert returns[int(row) - 2][2:] == (date, figure)
    assert returns[int(source_row) - 2][2:] == (source_date, figure)

# Every Friday's count matches its book, but for two on January 1. S14 and S15, whose stock goes below
# zero, aren't visited.
NEW_YEAR = datetime.date(2027, 1, 1)
off_by = {("S16", "rice", NEW_YEAR): -1000, ("S17", "wheat", NEW_YEAR): 1000}
delivered = {(shop, grain, day): kg for shop, grain, day, kg in deliveries}
counts = []
for key, days in registers.items():
    is_visited = key not in late and key not in missing
    kg = 1000 if is_visited else 0
    for day in YEAR + [NEW_YEAR]:
        if day == YEAR[0] or (is_visited and day.weekday() == 4):
            counts.append((*key, day, kg + off_by.get((*key, day), 0)))
        kg += delivered.get((*key, day), 0) - days.get(day, 0)

random.shuffle(counts)
write("stock.csv", "shop,grain,date,kg", counts)
run, with_counts = review_december()
assert with_counts == named | {"S16": "grain missing at a count", "S17": "more grain than the book"}, with_counts
assert "Counts that differ" not in run.stdout

# S17 is past the cut, and its surplus is still given.
cut, with_top = review_december("--top", "1")
assert list(with_top.items()) == list(with_counts.items()), with_top
assert re.findall(r"^\d+\. S\d+$", cut.stdout, re.M) == ["1. S16"]
assert "Not shown in full: 7 more shops." in cut.stdout
assert "- S17, wheat: The count on 2027-01-01 is 1,000 kg over the book." in cut.stdout
