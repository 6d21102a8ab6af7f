#!/usr/bin/env python3
"""Audits ordinary wet seasons of 200 fields, each of which has to be planned in ten seconds."""
import os
import random
import sys
from datetime import timedelta

sys.dont_write_bytecode = True
from audit import audit
from program import Day, Field, Season, Stage
from season import START

STAGES = [Stage(20, 20, 40), Stage(40, 30, 70), Stage(40, 50, 100), Stage(20, 0, 0)]
BUNDS = [100, 120, 200, 150, 150, 200, 120]
RAINS = [0, 0, 20, 15, 0, 0, 5, 0, 50, 25, 0, 0, 10, 0]


def runs_of(length):
    return [(f"f{n}", f"f{n + 1}" if (n + 1) % length else "ditch") for n in range(200)]


def timed_audit(season):
    """Returns the program's own time, in seconds."""
    before = os.times().children_user
    audit(season)
    return os.times().children_user - before


def audit_in_time(season):
    """The best of three counts, since a busy machine can double the time."""
    for _ in range(3):
        seconds = timed_audit(season)
        if seconds <= 10:
            return
    sys.exit(f"planning took {seconds:.0f} s")


def regular_season(run_length):
    fields = [
        Field(f"f{n}", 300 + 3719 * n % 8700, BUNDS[n % 7], 0,
              1 + n % 6, START + timedelta(7 * n % 30))
        for n in range(200)
    ]
    days = [Day(START + timedelta(n), RAINS[n % 14], 4, 0) for n in range(120)]
    return Season(fields, runs_of(run_length), STAGES, days)


def drawn_season(rng, run_length):
    fields = [
        Field(f"f{n}", rng.randint(300, 9000), rng.choice(BUNDS), 0,
              rng.randint(1, 6), START + timedelta(rng.randint(0, 30)))
        for n in range(200)
    ]
    days = [Day(START + timedelta(n), rng.choice(RAINS), 4, 0) for n in range(120)]
    return Season(fields, runs_of(run_length), STAGES, days)


if __name__ == "__main__":
    for seed, run_length in enumerate([200, 100, 50], 1):
        audit_in_time(regular_season(run_length))
        audit_in_time(drawn_season(random.Random(seed), run_length))
