#!/usr/bin/env python3
"""Audits and times 48 drawn wet seasons, of which a few are planned again for storm after storm.

Run it in an empty folder, with the built program's whole path in $PROGRAM.
"""
import random
import sys
from pathlib import Path

sys.dont_write_bytecode = True
sys.path.append(str(Path(__file__).resolve().parent.parent / "test"))
from wet_seasons import drawn_season, timed_audit

times = sorted(
    timed_audit(drawn_season(random.Random(seed), run_length))
    for run_length in [25, 50, 100] for seed in range(10, 26)
)
assert times[-3] <= 10, "more than two seasons took over ten seconds"
assert times[-1] <= 30, f"planning took {times[-1]:.0f} s"
