#!/usr/bin/env python3
"""Plans whole seasons with the built program, and audits what it prints."""
import random
import sys
from dataclasses import replace
from datetime import date, timedelta

sys.dont_write_bytecode = True
from audit import audit
from program import Day, Field, Season, Stage

START = date(2027, 6, 1)
STAGES = [
    Stage(14, 20, 40), Stage(30, 30, 70), Stage(35, 50, 100), Stage(20, 20, 50), Stage(10, 0, 0)
]


def terraces(count, rng):
    """Runs of eight fields, a few of them joined to the next run, and a few with no way out."""
    links = []
    for n in range(count):
        if n % 8 == 0 or rng.random() < 0.2:
            links.append(("canal", f"f{n}"))
        if n % 8 < 7:
            links.append((f"f{n}", f"f{n + 1}"))
        elif rng.random() < 0.8:
            links.append((f"f{n}", "ditch"))
        if n + 9 < count and rng.random() < 0.1:
            links.append((f"f{n}", f"f{n + 9}"))
    return links


def with_limits(rng, season):
    """Most gates are small, the crew has a day off each week, and rain backs the ditch up."""
    rates = {link: f"{rng.uniform(10, 60):.2f}" for link in season.links if rng.random() < 0.9}
    days = [
        replace(day, gate_hours=0 if n % 7 == 3 else rng.choice([8, 12, None]),
                ditch_limit=1500 if float(day.rain) > 15 else rng.choice([5000, None]))
        for n, day in enumerate(season.days)
    ]
    return replace(season, days=days, rates=rates)


def with_extreme_limits(rng, season):
    rates = {link: rng.choice(["0.01", "1000000"]) for link in season.links if rng.random() < 0.7}
    days = [
        replace(day, gate_hours=rng.choice([0, 1, 24]),
                ditch_limit=rng.choice([0, 1, 1_000_000_000, None]))
        for day in season.days
    ]
    return replace(season, days=days, rates=rates)


def with_emptyings(rng, season):
    """Most fields are emptied. A few of the dates are blank, or outside the forecast."""
    dates = [START + timedelta(n) for n in range(-3, len(season.days) + 3)] + [None] * 10
    fields = [replace(field, empty_on=rng.choice(dates)) for field in season.fields]
    return replace(season, fields=fields)


def monsoon_season(rng):
    fields = [
        Field(f"f{n}", rng.randint(500, 9000), rng.randint(130, 250), rng.randint(0, 60),
              rng.randint(1, 6), START + timedelta(rng.randint(-10, 20)))
        for n in range(200)
    ]
    days = [
        Day(START + timedelta(n), rng.choice(["0"] * 14 + ["4.5", "10", "20", "40", "120"]),
            f"{rng.uniform(3, 7):.2f}", 9000 if n % 7 < 4 else 0)
        for n in range(120)
    ]
    return Season(fields, terraces(len(fields), rng), STAGES, days)


def dry_season(rng):
    """The fields begin dry, and are planted over two months."""
    fields = [
        Field(f"f{n}", rng.randint(500, 9000), rng.randint(130, 250), 0,
              rng.randint(1, 6), START + timedelta(rng.randint(0, 60)))
        for n in range(200)
    ]
    days = [
        Day(START + timedelta(n), "0", f"{rng.uniform(3, 7):.2f}", 30000 if n % 7 < 2 else 0)
        for n in range(120)
    ]
    return Season(fields, terraces(len(fields), rng), STAGES, days)


def ends_of_the_ranges(rng):
    fields = [
        Field(f"f{n}", rng.choice([1, 10_000_000]), rng.choice([0, 10_000]), 0,
              rng.choice([0, 10_000]), rng.choice([START, date(1, 1, 1), date(9999, 12, 31)]))
        for n in range(32)
    ]
    days = [
        Day(START + timedelta(n), rng.choice(["0", "0.01", "10000"]), rng.choice(["0", "10000"]),
            rng.choice([0, 1_000_000_000]))
        for n in range(60)
    ]
    return Season(fields, terraces(len(fields), rng), STAGES, days)


def seasons():
    """Each season without limits and with them, and the generator that drew it."""
    for seed, draw, limit in [
        (1, monsoon_season, with_limits),
        (2, ends_of_the_ranges, with_extreme_limits),
        (3, dry_season, with_limits),
    ]:
        rng = random.Random(seed)
        season = draw(rng)
        yield season, limit(rng, season), rng


if __name__ == "__main__":
    for season, limited, _ in seasons():
        audit(season)
        audit(limited)
