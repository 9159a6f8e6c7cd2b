"""Writes a district's files in the working folder, and runs the built program on them.

The shops are S0, S1 and so on, and open from Monday to Saturday.
"""
import dataclasses
import datetime
import os
import re
import subprocess

HEADERS = {
    "shops": "shop,open_days",
    "closures": "shop,from,to",
    "entitlements": "grain,kg,per",
    "stock": "shop,grain,date,kg",
    "deliveries": "shop,grain,date,kg",
    "returns": "shop,grain,date,kg",
}


def all_days(first, last):
    first, last = map(datetime.date.fromisoformat, (first, last))
    return [first + datetime.timedelta(days) for days in range((last - first).days + 1)]


def open_days(first, last):
    return [day for day in all_days(first, last) if day.weekday() != 6]


def write(name, rows):
    with open(f"{name}.csv", "w") as file:
        file.write(HEADERS[name] + "\n")
        file.writelines(",".join(map(str, row)) + "\n" for row in rows)


def write_district(shop_count, returns, stock=(), deliveries=(), entitlements=(("rice", 35, "household"),)):
    write("shops", ((f"S{number}", "Mon-Sat") for number in range(shop_count)))
    write("closures", [])
    write("entitlements", entitlements)
    write("stock", stock)
    write("deliveries", deliveries)
    write("returns", returns)


def write_rice_shops(shops):
    """A district that has only returns of rice. Each shop is a dict of its kilograms by day."""
    write_district(len(shops), (
        (f"S{number}", "rice", day, kg) for number, shop in enumerate(shops) for day, kg in shop.items()))


@dataclasses.dataclass
class Review:
    report: str
    named: dict  # Each named shop's reasons, in order of rank.
    seconds: float  # Of the processor's time, so a busy machine doesn't add to it.


def review(month, *options):
    before = os.times().children_user
    command = [os.environ["PROGRAM"], ".", "--month", month, *options]
    run = subprocess.run(command, capture_output=True, text=True)
    named = dict(re.findall(r"^ +\d+  (S\d+) +(.+)$", run.stdout, re.M))
    assert run.returncode == (1 if named else 0), run.stdout[:500] + run.stderr
    return Review(run.stdout, named, os.times().children_user - before)
