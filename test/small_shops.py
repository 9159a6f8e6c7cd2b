#!/usr/bin/env python3
"""Runs the built program with --min-run 3 on two years of 2,000 shops that serve one to five households a day.

Any few figures of theirs match all over the district. The review has to take seconds of the processor's
time, and to name just the two shops that copy.
"""
import random
import re

from district import open_days, review, write_rice_shops

MOST_SECONDS = 30
OPEN = open_days("2024-04-01", "2026-03-31")
OCTOBER = open_days("2025-10-01", "2025-10-31")
FEBRUARY = open_days("2026-02-01", "2026-02-28")
MARCH = open_days("2026-03-01", "2026-03-31")
random.seed(1)

shops = [{day: 35 * random.randint(1, 5) for day in OPEN} for _ in range(2000)]

# S0 copies a page in order, and S1 date by date. No figure on them is round, or the same as the last.
for number, source in [(0, shops[2]), (1, shops[3])]:
    kg = 0
    for day in OCTOBER:
        kg = source[day] = random.choice([it for it in (35, 70, 105, 140) if it != kg])
    for at, day in enumerate(MARCH):
        shops[number][day] = source.get(OCTOBER[at] if number == 0 else day.replace(2025, 10), 0)
    for day in FEBRUARY:
        shops[number][day] = 35 * random.randint(6, 9)

write_rice_shops(shops)
march = review("2026-03", "--min-run", "3")
assert list(march.named) == ["S0", "S1"], march.named
assert re.findall(r"match those of (S\d+)", march.report) == ["S2", "S3"]
assert march.seconds <= MOST_SECONDS, f"it took {march.seconds:.0f} s"
