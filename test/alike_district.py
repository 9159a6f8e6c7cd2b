#!/usr/bin/env python3
"""Runs the built program on honest districts whose shops often report the same figures.

Such figures match all over the district. Nobody may be named for them, and they mustn't take much
longer to check than varied ones, whatever --min-run is.
"""
import random
import sys

from district import open_days, review, write_district

SHOPS = int(sys.argv[1]) if len(sys.argv) > 1 else 500
MOST_TIMES_SLOWER = 20  # The times are short, and vary by a factor of two from run to run.
OPEN = open_days("2026-01-01", "2026-12-31")
random.seed(1)


def varied():
    return 5 * random.randint(20, 83)


def usually(*quotas):
    """Seven days in ten reach a quota."""
    return lambda: random.choice(quotas) if random.random() < 0.7 else varied()


def seconds_with(min_run):
    december = review("2026-12", "--min-run", str(min_run))
    assert not december.named, december.named
    return december.seconds


def seconds_for(daily_kg):
    write_district(SHOPS, ((f"S{number}", "rice", day, daily_kg()) for day in OPEN for number in range(SHOPS)))
    return max(seconds_with(min_run) for min_run in (3, 4, 5))


usual = seconds_for(varied)
times_slower = {name: round(seconds_for(daily_kg) / usual, 1) for name, daily_kg in {
    "a round quota": usually(350),
    "a quota that isn't round": usually(420),
    "two quotas": usually(420, 455),
    "few households": lambda: 35 * random.randint(1, 7),
    "up to five households": lambda: 35 * random.randint(1, 5),
    "up to three households": lambda: 35 * random.randint(1, 3),
    "about three households": lambda: 35 * sum(random.random() < 0.25 for _ in range(12)),
}.items()}
print(f"{usual:.2f} s for varied figures, and times that: {times_slower}")
assert max(times_slower.values()) <= MOST_TIMES_SLOWER
