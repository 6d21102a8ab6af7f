#!/usr/bin/env python3
"""Plans whole seasons with the built program, and audits what it prints.

The audit replays the printed turns against the input, in exact fractions of a cubic metre.
"""
import math
import os
import random
import re
import subprocess
import time
from collections import Counter
from datetime import date, timedelta
from fractions import Fraction
from pathlib import Path

START = date(2027, 6, 1)
STAGES = [(14, 20, 40), (30, 30, 70), (35, 50, 100), (20, 20, 50), (10, 0, 0)]
GATES, DITCH = "the gates pass no more", "the ditch takes no more"


def write(name, header, rows):
    Path(name).write_text("\n".join([header] + [",".join(map(str, row)) for row in rows]) + "\n")


def run(fields, links, days, rates, stages):
    write("fields.csv", "field,area_m2,bund_mm,start_mm,seepage_mm,planted,empty_on", fields)
    gates = [(*link, rates.get(link, "")) for link in links]
    write("connections.csv", "from,to,m3_per_hour", gates)
    write("stages.csv", "stage,days,min_mm,max_mm", [("stage", *stage) for stage in stages])
    write("forecast.csv", "date,rain_mm,evaporation_mm,canal_m3,gate_hours,ditch_m3", days)
    began = time.time()
    output = subprocess.run([os.environ["PROGRAM"], "."], check=True, stdout=subprocess.PIPE)
    print(f"{len(fields)} fields for {len(days)} days took {time.time() - began:.1f} s")
    return output.stdout.decode()


def wanted(age, stages):
    for length, low, high in stages:
        if 0 <= age < length:
            return low, high
        age -= length
    return None


def audit_limits(section, rates, hours, ditch):
    """Returns a test for a used-up gate, and whether the ditch is full."""
    passed, to_ditch = Counter(), 0
    row = r"^  (\d+|spill) +(\S+) +(\S+) +(\S+) +\S+ +\S+ *(\S*)$"
    for label, source, to, volume, printed_time in re.findall(row, section, re.M):
        rate = rates.get((source, to)) if label != "spill" else None
        minutes = rate and math.floor(Fraction(volume) / Fraction(rate) * 60)
        expected = f"{minutes // 60}:{minutes % 60:02}" if rate else "-" if rates else ""
        assert printed_time == expected
        to_ditch += Fraction(volume) * (to == "ditch")
        if label != "spill":
            passed[source, to] += Fraction(volume)
            assert hours > 0 and (not rate or passed[source, to] <= Fraction(rate) * hours)
            assert to != "ditch" or ditch == "" or to_ditch <= ditch

    heading = re.match(r".* m3 used(?:, (\S+) of the ditch's (\S+))?\n", section).groups()
    assert [Fraction(m3) for m3 in heading if m3] == ([] if ditch == "" else [to_ditch, ditch])
    used_up = {link for link, m3 in passed.items() if m3 == Fraction(rates.get(link, 0)) * hours}
    return (lambda link: hours == 0 or link in used_up), ditch != "" and to_ditch >= ditch


def limit_to_blame(name, steps, ends, is_used_up, is_ditch_full):
    """`steps` gives the gates that a way may take from each place, and where each leads."""
    def ends_reached(may_pass):
        reached, waiting = set(), [name]
        while waiting:
            for link, place in steps(waiting.pop()):
                if place not in reached and may_pass(link):
                    reached.add(place)
                    waiting.append(place)
        return reached & ends

    by_open_gates = ends_reached(lambda link: not is_used_up(link))
    if by_open_gates:
        return DITCH if by_open_gates == {"ditch"} and is_ditch_full else None
    return GATES if ends_reached(lambda link: True) else None


def audit_misses(output, missed, blamed):
    """`missed` has the millimetres of each miss, by field, day and problem."""
    named = []
    row = r"^  (\S+) +(\d+-\d+-\d+) +(\S+) +(too shallow|too deep|overtopped) +(\S+) +(.*)"
    for name, first, last, problem, worst, why in re.findall(row, output, re.M):
        first, last = date.fromisoformat(first), date.fromisoformat(last)
        spell = [(name, first + timedelta(n), problem) for n in range((last - first).days + 1)]
        assert Fraction(worst) * 10 == math.ceil(max(missed[miss] for miss in spell) * 10)
        assert {blamed.get(miss) for miss in spell} == {why if why in (GATES, DITCH) else None}
        named += spell
    assert sorted(named) == sorted(missed)


def audit(fields, links, days, rates={}, stages=STAGES):
    """The fields have to be listed from the top down. A field's last cell may be left out, and a
    day's last two."""
    fields = [(*field, "")[:7] for field in fields]
    days = [(*day, "", "")[:6] for day in days]
    output = run(fields, links, days, rates, stages)
    per_mm = {name: Fraction(area, 1000) for name, area, *_ in fields}
    water = {name: start * per_mm[name] for name, _, _, start, *_ in fields}
    spillway = dict(reversed(links))
    above = {name: [source for source, to in links if to == name] for name in water}
    below = {name: [to for source, to in links if source == name] for name in water}
    missed, blamed = {}, {}

    sections = re.split(r"^\d+-\d+-\d+: ", output, flags=re.M)[1:]
    assert len(sections) == len(days)
    for (today, rain, evaporation, supply, hours, ditch), section in zip(days, sections):
        hours = 24 if hours == "" else hours
        is_used_up, is_ditch_full = audit_limits(section, rates, hours, ditch)
        sent, received, spilled_in = Counter(), Counter(), Counter()
        for source, to, volume in re.findall(r"^  \d+ +(\S+) +(\S+) +(\S+)", section, re.M):
            assert (source, to) in links
            sent[source] += Fraction(volume)
            received[to] += Fraction(volume)
        assert sent["canal"] <= supply

        row = r"^  (f\d+) +(stage|no crop|emptying) +(\S+)(?: +\S+){5} +(\S+) *(.*)"
        ends = {name: cells for name, *cells in re.findall(row, section, re.M)}
        emptied = {name for name, *_, empty_on in fields if empty_on == today}
        could_supply, spills, off_range = set(), {}, []
        with_room, below_max = {"ditch"}, {"ditch"}
        with_spare = {"canal"} if sent["canal"] < supply else set()
        for name, _, bund, _, seepage, planted, _ in fields:
            held = water[name] + Fraction(rain) * per_mm[name] + spilled_in[name]
            spill = max(held - bund * per_mm[name], 0)
            spilled_in[spillway.get(name)] += spill
            if spill:
                spills[name, spillway.get(name, "ditch")] = spill
            assert not received[name] or held + received[name] <= bund * per_mm[name]
            has_room = held + received[name] < bund * per_mm[name]
            held += received[name] - spill - sent[name]
            assert held >= 0
            water[name] = max(held - (Fraction(evaporation) + seepage) * per_mm[name], 0)

            depth = water[name] / per_mm[name]
            stage, printed_range, printed_depth, note = ends[name]
            assert abs(Fraction(printed_depth) - depth) <= Fraction(1, 20)
            target = (0, 0) if name in emptied else wanted((today - planted).days, stages)
            assert stage == ("emptying" if name in emptied else "stage" if target else "no crop")
            assert printed_range == ("%d-%d" % target if target else "any")
            low, high = target or (0, bund)
            amounts = {"too shallow": low - depth, "too deep": depth - high,
                       "overtopped": spill / per_mm[name]}
            problems = [problem for problem, amount in amounts.items() if amount > 0]
            assert note == ", ".join(problems)
            missed.update({(name, today, problem): amounts[problem] for problem in problems})

            assert depth >= low or sent[name] <= received[name], f"{name} is drained on {today}"
            could_get_more = has_room and any(
                source in could_supply and not is_used_up((source, name)) for source in above[name])
            assert not (could_get_more and depth < low), f"{name} is needlessly short on {today}"
            if could_get_more or depth > low:
                could_supply.add(name)

            if has_room:
                with_room.add(name)
            if depth > low:
                with_spare.add(name)
            if depth < high:
                below_max.add(name)
            off_range += [(name, problem) for problem in problems if problem != "overtopped"]

        def upstream(to):
            return [((source, to), source) for source in above.get(to, []) if to in with_room]

        def downstream(source):
            return [((source, to), to) for to in below.get(source, []) if to in with_room]

        for name, problem in off_range:
            takers = {"ditch", *water} - emptied if name in emptied else below_max
            ways = (downstream, takers) if problem == "too deep" else (upstream, with_spare)
            blamed[name, today, problem] = limit_to_blame(name, *ways, is_used_up, is_ditch_full)

        # Only a later storm keeps an emptied field from using an open gate, however deep that
        # leaves the field behind it.
        if all(float(later) == 0 for day, later, *_ in days if day > today):
            for name in emptied:
                exits = [to for link, to in downstream(name) if not is_used_up(link)]
                exits = set(exits) - emptied - ({"ditch"} if is_ditch_full else set())
                assert not (water[name] and exits), f"{name} isn't emptied on {today}"

        printed_spills = re.findall(r"^  spill +(\S+) +(\S+) +(\S+)", section, re.M)
        assert {(source, to): Fraction(m3) for source, to, m3 in printed_spills} == spills

    audit_misses(output, missed, blamed)
    balance = re.findall(r"^  ([-+= ]) [A-Z][a-z ]+?  +([\d.]+)$", output, re.M)
    total = sum(Fraction(volume) * (-1 if sign == "-" else 1) for sign, volume in balance[:-1])
    assert total == Fraction(balance[-1][1]) == sum(water.values())


def terraces(count, rng):
    """Runs of eight fields, a few of them joined to the next run, and a few with no way out."""
    links = []
    for n in range(count):
        if n % 8 == 0 or rng.random() < 0.2:
            links.append(("canal", f"f{n}"))
        if n % 8 < 7:
            links.append((f"f{n}", f"f{n + 1}"))
        elif rng.random() < 0.8:
            links.append((f"f{n}", "ditch"))
        if n + 9 < count and rng.random() < 0.1:
            links.append((f"f{n}", f"f{n + 9}"))
    return links


def with_limits(rng, fields, links, days):
    """Most gates are small, the crew has a day off each week, and rain backs the ditch up."""
    rates = {link: f"{rng.uniform(10, 60):.2f}" for link in links if rng.random() < 0.9}
    days = [
        (*day, 0 if n % 7 == 3 else rng.choice([8, 12, ""]),
         1500 if float(day[1]) > 15 else rng.choice([5000, ""]))
        for n, day in enumerate(days)
    ]
    return fields, links, days, rates


def with_extreme_limits(rng, fields, links, days):
    rates = {link: rng.choice(["0.01", "1000000"]) for link in links if rng.random() < 0.7}
    days = [(*day, rng.choice([0, 1, 24]), rng.choice([0, 1, 1_000_000_000, ""])) for day in days]
    return fields, links, days, rates


def with_emptyings(rng, fields, links, days, rates={}):
    """Most fields are emptied. A few of the dates are blank, or outside the forecast."""
    dates = [START + timedelta(n) for n in range(-3, len(days) + 3)] + [""] * 10
    return [(*field, rng.choice(dates)) for field in fields], links, days, rates


def monsoon_season(rng):
    fields = [
        (f"f{n}", rng.randint(500, 9000), rng.randint(130, 250), rng.randint(0, 60),
         rng.randint(1, 6), START + timedelta(rng.randint(-10, 20)))
        for n in range(200)
    ]
    days = [
        (START + timedelta(n), rng.choice(["0"] * 14 + ["4.5", "10", "20", "40", "120"]),
         f"{rng.uniform(3, 7):.2f}", 9000 if n % 7 < 4 else 0)
        for n in range(120)
    ]
    return fields, terraces(len(fields), rng), days


def dry_season(rng):
    """The fields begin dry, and are planted over two months."""
    fields = [
        (f"f{n}", rng.randint(500, 9000), rng.randint(130, 250), 0,
         rng.randint(1, 6), START + timedelta(rng.randint(0, 60)))
        for n in range(200)
    ]
    days = [
        (START + timedelta(n), "0", f"{rng.uniform(3, 7):.2f}", 30000 if n % 7 < 2 else 0)
        for n in range(120)
    ]
    return fields, terraces(len(fields), rng), days


def ends_of_the_ranges(rng):
    fields = [
        (f"f{n}", rng.choice([1, 10_000_000]), rng.choice([0, 10_000]), 0,
         rng.choice([0, 10_000]), rng.choice([START, date(1, 1, 1), date(9999, 12, 31)]))
        for n in range(32)
    ]
    days = [
        (START + timedelta(n), rng.choice(["0", "0.01", "10000"]), rng.choice(["0", "10000"]),
         rng.choice([0, 1_000_000_000]))
        for n in range(60)
    ]
    return fields, terraces(len(fields), rng), days


def seasons():
    """Each season without limits and with them, and the generator that drew it."""
    for seed, draw, limit in [
        (1, monsoon_season, with_limits),
        (2, ends_of_the_ranges, with_extreme_limits),
        (3, dry_season, with_limits),
    ]:
        rng = random.Random(seed)
        season = draw(rng)
        yield season, limit(rng, *season), rng


if __name__ == "__main__":
    for season, limited, _ in seasons():
        audit(*season)
        audit(*limited)
