#!/usr/bin/env python3
"""Audits ordinary wet seasons of 200 fields, each of which has to be planned in ten seconds."""
import os
import sys
from datetime import timedelta

sys.dont_write_bytecode = True
from season import START, audit

STAGES = [(20, 20, 40), (40, 30, 70), (40, 50, 100), (20, 0, 0)]
BUNDS = [100, 120, 200, 150, 150, 200, 120]
RAINS = [0, 0, 20, 15, 0, 0, 5, 0, 50, 25, 0, 0, 10, 0]


def runs_of(length):
    return [(f"f{n}", f"f{n + 1}" if (n + 1) % length else "ditch") for n in range(200)]


def audit_in_time(fields, links, days):
    """It's the program's own time that counts, since other scripts run beside this one."""
    before = os.times().children_user
    audit(fields, links, days, stages=STAGES)
    seconds = os.times().children_user - before
    assert seconds <= 10, f"planning took {seconds:.0f} s"


def reported_season():
    fields = [
        (f"f{n}", 300 + 3719 * n % 8700, BUNDS[n % 7], 0, 1 + n % 6, START + timedelta(7 * n % 30))
        for n in range(200)
    ]
    return fields, runs_of(50), [(START + timedelta(n), RAINS[n % 14], 4, 0) for n in range(120)]


audit_in_time(*reported_season())
