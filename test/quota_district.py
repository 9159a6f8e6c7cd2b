#!/usr/bin/env python3
"""Runs the built program on districts whose shops serve only so many households a day.

Each shop is at its quota for the first days of a month, and then tails off. Whatever the quota, honest
shops may be named in at most one review in ten. Of shops that copy a whole month, most have to be named,
and the rest listed.
"""
import random
import re

from district import open_days, review, write_rice_shops

OPEN = open_days("2025-10-01", "2026-03-31")
REVIEWS = 20
COPIERS = 50
random.seed(1)


def a_fifth_of(households):
    """How many come today, if each does so with a chance of one in five."""
    count, chance = 0, 0.8 ** households
    left = random.random() - chance
    while left > 0 and count < households:
        chance *= (households - count) / (count + 1) / 4
        count += 1
        left -= chance
    return count


def honest_shop(quota):
    households = random.randint(300, 450)
    left, kg = {day.month: households for day in OPEN}, {}
    for day in OPEN:
        served = min(quota, a_fifth_of(left[day.month]))
        left[day.month] -= served
        kg[day] = 35 * served
    return kg


def review_march(shops):
    """The numbers of the shops that are named, and of those where copying may be missed."""
    write_rice_shops(shops)
    march = review("2026-03")
    missed = "".join(part for part in march.report.split("\n\n") if "Copying may be missed" in part)
    return {int(shop[1:]) for shop in march.named}, set(map(int, re.findall(r"S(\d+)", missed)))


def days_of(month):
    return [day for day in OPEN if day.month == month]


faults = []
for size, quotas in [(600, [24]), (100, [24]), (30, [24]), (100, [18]), (100, [32]), (100, range(21, 29))]:
    districts = ([honest_shop(random.choice(quotas)) for _ in range(size)] for _ in range(REVIEWS))
    wrong = sum(bool(review_march(shops)[0]) for shops in districts)
    if wrong > REVIEWS / 10:
        faults.append(f"{size} honest shops with quotas of {list(quotas)}: {wrong} of {REVIEWS} reviews named one")

# February is two open days shorter than March, so its copiers end with two figures of their own.
for month, shops_apart in [(1, 0), (1, COPIERS), (2, 0), (2, COPIERS), (3, COPIERS)]:
    shops = [honest_shop(24) for _ in range(600)]
    copiers = set(range(COPIERS))
    for number in copiers:
        for day, source in zip(days_of(3), days_of(month)):
            shops[number][day] = shops[number + shops_apart][source]
    named, listed = review_march(shops)
    if len(copiers & named) <= COPIERS / 2 or copiers - named - listed:
        faults.append(f"copies of month {month}, {shops_apart} shops apart: {len(copiers & named)} named, "
                      f"and {len(copiers - named - listed)} neither named nor listed")

assert not faults, "\n".join(faults)
