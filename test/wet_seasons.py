#!/usr/bin/env python3
"""Audits ordinary wet seasons of 200 fields, each of which has to be planned in ten seconds."""
import os
import random
import sys
from datetime import timedelta

sys.dont_write_bytecode = True
from season import START, audit

STAGES = [(20, 20, 40), (40, 30, 70), (40, 50, 100), (20, 0, 0)]
BUNDS = [100, 120, 200, 150, 150, 200, 120]
RAINS = [0, 0, 20, 15, 0, 0, 5, 0, 50, 25, 0, 0, 10, 0]


def runs_of(length):
    return [(f"f{n}", f"f{n + 1}" if (n + 1) % length else "ditch") for n in range(200)]


def timed_audit(fields, links, days):
    """Returns the program's own time, in seconds."""
    before = os.times().children_user
    audit(fields, links, days, stages=STAGES)
    return os.times().children_user - before


def audit_in_time(fields, links, days):
    """The best of three counts, since a busy machine can double the time."""
    for _ in range(3):
        seconds = timed_audit(fields, links, days)
        if seconds <= 10:
            return
    sys.exit(f"planning took {seconds:.0f} s")


def regular_season(run_length):
    fields = [
        (f"f{n}", 300 + 3719 * n % 8700, BUNDS[n % 7], 0, 1 + n % 6, START + timedelta(7 * n % 30))
        for n in range(200)
    ]
    days = [(START + timedelta(n), RAINS[n % 14], 4, 0) for n in range(120)]
    return fields, runs_of(run_length), days


def drawn_season(rng, run_length):
    fields = [
        (f"f{n}", rng.randint(300, 9000), rng.choice(BUNDS), 0,
         rng.randint(1, 6), START + timedelta(rng.randint(0, 30)))
        for n in range(200)
    ]
    days = [(START + timedelta(n), rng.choice(RAINS), 4, 0) for n in range(120)]
    return fields, runs_of(run_length), days


if __name__ == "__main__":
    for seed, run_length in enumerate([200, 100, 50], 1):
        audit_in_time(*regular_season(run_length))
        audit_in_time(*drawn_season(random.Random(seed), run_length))
