#!/usr/bin/env python3
"""Audits season.py's seasons with limits again, with most of their fields emptied on some day."""
import sys

sys.dont_write_bytecode = True
from audit import audit
from season import seasons, with_emptyings

for _, limited, rng in seasons():
    audit(with_emptyings(rng, limited))
