#!/usr/bin/env python3
"""Runs the built program on a year of a large district, whose shops are honest but for a few.

It expects just those few to be named, and looks each cited pair of rows up in returns.csv. Then it
adds a count for every week, and expects just two more. Last, it prints just the first shop's evidence.
"""
import datetime
import random
import re
import sys

from district import all_days, open_days, review, write, write_district

SHOPS = int(sys.argv[1]) if len(sys.argv) > 1 else 2000
YEAR = all_days("2026-01-01", "2026-12-31")
OPEN = open_days("2026-01-01", "2026-12-31")
DECEMBER = [day for day in OPEN if day.month == 12]
random.seed(1)


def honest_kg(number, grain, day):
    """Households come most often early in the month. One shop in twenty has a daily quota."""
    usual = 3 + number % 40
    if number % 20 == 19:
        return 35 * usual
    households = max(0, round(random.gauss(usual * (1.3 - day.day / 50), usual ** 0.5)))
    if grain == "rice":
        return 35 * households
    return 5 * round(households * random.uniform(3.5, 5.5))


registers = {
    (f"S{number}", grain): {day: honest_kg(number, grain, day) for day in OPEN}
    for number in range(SHOPS)
    for grain in ("rice", "wheat")
}

# Each month's delivery is just what the month issues, so stock runs down to exactly 0.
late = {("S14", "wheat"): 3}
missing = {("S15", "rice"): 35}
for day, source in zip(DECEMBER, OPEN):
    registers["S10", "rice"][day] = registers["S10", "rice"][source]
for day in DECEMBER[5:19]:
    registers["S11", "wheat"][day] = registers["S12", "wheat"][day]
for day in DECEMBER:
    registers["S13", "wheat"][day] = 5 * random.randint(70, 74)

deliveries = []
for key, days in registers.items():
    for month in range(1, 13):
        kg = sum(figure for day, figure in days.items() if day.month == month)
        delay, lost = (late.get(key, 0), missing.get(key, 0)) if month == 12 else (0, 0)
        deliveries.append((*key, datetime.date(2026, month, 1 + delay), kg - lost))

returns = [(*key, str(day), days[day]) for day in OPEN for key, days in registers.items()]
write_district(
    SHOPS, returns, stock=((*key, YEAR[0], 0) for key in registers), deliveries=deliveries,
    entitlements=[("rice", 35, "household"), ("wheat", 35, "household"), ("wheat", 5, "person")])

december = review("2026-12")
assert december.named == {
    "S10": "copied run",
    "S11": "copied run",
    "S12": "copied run",
    "S13": "uniform figures",
    "S14": "issues ahead of a delivery",
    "S15": "issues exceed stock",
}, december.named
assert "by up to 35 kg" in december.report

pairs = re.findall(r"^ +(2026\S+) +(\d+) +([\d,]+)  (2026\S+) +(\d+)", december.report, re.M)
assert len(pairs) >= len(DECEMBER) + 2 * 14, len(pairs)
for date, row, kg, source_date, source_row in pairs:
    figure = int(kg.replace(",", ""))
    assert returns[int(row) - 2][2:] == (date, figure)
    assert returns[int(source_row) - 2][2:] == (source_date, figure)

# Every Friday's count matches its book, but for two on January 1. S14 and S15, whose stock goes below
# zero, aren't visited.
NEW_YEAR = datetime.date(2027, 1, 1)
off_by = {("S16", "rice", NEW_YEAR): -1000, ("S17", "wheat", NEW_YEAR): 1000}
delivered = {(shop, grain, day): kg for shop, grain, day, kg in deliveries}
counts = []
for key, days in registers.items():
    is_visited = key not in late and key not in missing
    kg = 1000 if is_visited else 0
    for day in YEAR + [NEW_YEAR]:
        if day == YEAR[0] or (is_visited and day.weekday() == 4):
            counts.append((*key, day, kg + off_by.get((*key, day), 0)))
        kg += delivered.get((*key, day), 0) - days.get(day, 0)

random.shuffle(counts)
write("stock", counts)
with_counts = review("2026-12")
two_more = {"S16": "grain missing at a count", "S17": "more grain than the book"}
assert with_counts.named == december.named | two_more, with_counts.named
assert "Counts that differ" not in with_counts.report

# S17 is past the cut, and its surplus is still given.
with_top = review("2026-12", "--top", "1")
assert list(with_top.named.items()) == list(with_counts.named.items()), with_top.named
assert re.findall(r"^\d+\. S\d+$", with_top.report, re.M) == ["1. S16"]
assert "Not shown in full: 7 more shops." in with_top.report
assert "- S17, wheat: The count on 2027-01-01 is 1,000 kg over the book." in with_top.report
