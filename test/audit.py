"""Replays a season's printed turns against its input, and checks the report, a rule at a time.

Volumes are exact fractions of a cubic metre, and depths of a millimetre.
"""
import math
from collections import Counter, defaultdict
from dataclasses import dataclass
from datetime import timedelta
from fractions import Fraction

from program import parse_report, run

GATES, DITCH = "the gates pass no more", "the ditch takes no more"


@dataclass
class Target:
    stage: str
    low: int
    high: int


def target_on(today, field, stages):
    if field.empty_on == today:
        return Target("emptying", 0, 0)
    age = (today - field.planted).days
    for stage in stages:
        if 0 <= age < stage.days:
            return Target("stage", stage.low, stage.high)
        age -= stage.days
    return Target("no crop", 0, field.bund)


class Account:
    """One field's day, from the water that it has after the rain and any spills into it."""

    def __init__(self, field, day, target, held, received, sent):
        self.target, self.received, self.sent = target, received, sent
        capacity = field.volume(field.bund)
        self.spill = max(held - capacity, 0)
        self.room = capacity - held - received
        self.after_turns = held - self.spill + received - sent
        losses = field.volume(Fraction(day.evaporation) + field.seepage)
        self.water = max(self.after_turns - losses, 0)
        self.depth = self.water / field.volume(1)
        amounts = {
            "too shallow": target.low - self.depth,
            "too deep": self.depth - target.high,
            "overtopped": self.spill / field.volume(1),
        }
        self.misses = {problem: amount for problem, amount in amounts.items() if amount > 0}


class Replay:
    """What one day's printed turns do to fields that begin it with the volumes in `starts`."""

    def __init__(self, season, day, printed, starts):
        self.season, self.day, self.printed = season, day, printed
        self.above, self.below = defaultdict(list), defaultdict(list)
        for source, to in season.links:
            self.above[to].append(source)
            self.below[source].append(to)

        self.passed, self.sent, received = Counter(), Counter(), Counter()
        for move in printed.moves:
            if not move.is_spill:
                self.passed[move.link] += move.volume
                self.sent[move.source] += move.volume
                received[move.to] += move.volume
        self.to_ditch = sum(move.volume for move in printed.moves if move.to == "ditch")

        self.accounts, spilled_in = {}, Counter()
        for field in season.fields:
            name, target = field.name, target_on(day.date, field, season.stages)
            held = starts[name] + field.volume(day.rain) + spilled_in[name]
            self.accounts[name] = Account(field, day, target, held, received[name], self.sent[name])
            spilled_in[self.spillway(name)] += self.accounts[name].spill

        self.emptied = self.fields_where(lambda account: account.target.stage == "emptying")
        self.with_room = self.fields_where(lambda account: account.room > 0) | {"ditch"}

    def fields_where(self, test):
        return {name for name, account in self.accounts.items() if test(account)}

    def spillway(self, name):
        return self.below[name][0] if self.below[name] else "ditch"

    def gate_limit(self, link):
        if self.day.hours == 0:
            return 0
        rate = self.season.rates.get(link)
        return Fraction(rate) * self.day.hours if rate else math.inf

    def is_used_up(self, link):
        return self.passed[link] == self.gate_limit(link)

    def is_ditch_full(self):
        return self.day.ditch_limit is not None and self.to_ditch >= self.day.ditch_limit

    def upstream(self, to):
        """The gates by which a way may reach this place, and where each comes from."""
        return [((source, to), source) for source in self.above[to] if to in self.with_room]

    def downstream(self, source):
        """The gates by which a way may leave this place, and where each leads."""
        return [((source, to), to) for to in self.below[source] if to in self.with_room]


def replay_season(season, report):
    assert len(report.days) == len(season.days)
    water = {field.name: field.volume(field.start) for field in season.fields}
    for day, printed in zip(season.days, report.days):
        replay = Replay(season, day, printed, water)
        water = {name: account.water for name, account in replay.accounts.items()}
        yield replay


def check_gates_and_canal(replay):
    for link, volume in replay.passed.items():
        assert link in replay.season.links
        assert replay.day.hours > 0 and volume <= replay.gate_limit(link)
    assert replay.sent["canal"] <= replay.day.supply


def check_ditch(replay):
    limit = replay.day.ditch_limit
    assert replay.printed.ditch_heading == ([] if limit is None else [replay.to_ditch, limit])
    if limit is not None and any(to == "ditch" for _, to in replay.passed):
        assert replay.to_ditch <= limit


def check_times(replay):
    rates = replay.season.rates
    for move in replay.printed.moves:
        if move.link in rates and not move.is_spill:
            minutes = math.floor(move.volume / Fraction(rates[move.link]) * 60)
            assert move.time == f"{minutes // 60}:{minutes % 60:02}"
        else:
            assert move.time == ("-" if rates else "")


def check_no_field_overfilled_or_overdrawn(replay):
    for account in replay.accounts.values():
        assert not account.received or account.room >= 0
        assert account.after_turns >= 0


def check_spills(replay):
    assert {move.link: move.volume for move in replay.printed.moves if move.is_spill} == {
        (name, replay.spillway(name)): account.spill
        for name, account in replay.accounts.items() if account.spill
    }


def check_rows(replay):
    for name, account in replay.accounts.items():
        row, target = replay.printed.rows[name], account.target
        assert abs(Fraction(row.end) - account.depth) <= Fraction(1, 20)
        assert row.stage == target.stage
        assert row.wanted == ("any" if target.stage == "no crop" else f"{target.low}-{target.high}")
        assert row.note == ", ".join(account.misses)


def check_no_crop_drained(replay):
    for name, account in replay.accounts.items():
        if "too shallow" in account.misses:
            assert account.sent <= account.received, f"{name} is drained on {replay.day.date}"


def check_no_needless_shortage(replay):
    could_supply = set()
    for name, account in replay.accounts.items():
        could_get_more = any(
            source in could_supply and not replay.is_used_up(link)
            for link, source in replay.upstream(name))
        if "too shallow" in account.misses:
            assert not could_get_more, f"{name} is needlessly short on {replay.day.date}"
        if could_get_more or account.depth > account.target.low:
            could_supply.add(name)


def check_emptied_first(replay):
    """Only a later storm keeps an emptied field from using an open gate, however deep that leaves
    the field behind it."""
    today = replay.day.date
    if any(float(day.rain) > 0 for day in replay.season.days if day.date > today):
        return
    for name in replay.emptied:
        exits = {to for link, to in replay.downstream(name) if not replay.is_used_up(link)}
        exits -= replay.emptied | ({"ditch"} if replay.is_ditch_full() else set())
        assert not (replay.accounts[name].water and exits), f"{name} isn't emptied on {today}"


def limit_to_blame(replay, name, steps, ends):
    """`steps` gives the gates that a way may take from each place, and where each leads."""
    def ends_reached(may_pass):
        reached, waiting = set(), [name]
        while waiting:
            for link, place in steps(waiting.pop()):
                if place not in reached and may_pass(link):
                    reached.add(place)
                    waiting.append(place)
        return reached & ends

    by_open_gates = ends_reached(lambda link: not replay.is_used_up(link))
    if by_open_gates:
        return DITCH if by_open_gates == {"ditch"} and replay.is_ditch_full() else None
    return GATES if ends_reached(lambda link: True) else None


def limits_to_blame(replay):
    """The limit that caused each of the day's misses, if any did, by field and problem."""
    givers = replay.fields_where(lambda account: account.depth > account.target.low)
    if replay.sent["canal"] < replay.day.supply:
        givers.add("canal")
    below_max = replay.fields_where(lambda account: account.depth < account.target.high)
    not_emptied = replay.accounts.keys() - replay.emptied

    blamed = {}
    for name, account in replay.accounts.items():
        if "too shallow" in account.misses:
            blamed[name, "too shallow"] = limit_to_blame(replay, name, replay.upstream, givers)
        if "too deep" in account.misses:
            takers = {"ditch"} | (not_emptied if name in replay.emptied else below_max)
            blamed[name, "too deep"] = limit_to_blame(replay, name, replay.downstream, takers)
    return blamed


def check_misses(report, replays):
    missed = {
        (name, replay.day.date, problem): amount
        for replay in replays
        for name, account in replay.accounts.items()
        for problem, amount in account.misses.items()
    }
    blamed = {replay.day.date: limits_to_blame(replay) for replay in replays}

    named = []
    for spell in report.spells:
        dates = [spell.first + timedelta(n) for n in range((spell.last - spell.first).days + 1)]
        misses = [(spell.field, today, spell.problem) for today in dates]
        assert spell.worst * 10 == math.ceil(max(missed[miss] for miss in misses) * 10)
        limits = {blamed[today].get((spell.field, spell.problem)) for today in dates}
        assert limits == {spell.why if spell.why in (GATES, DITCH) else None}
        named += misses
    assert sorted(named) == sorted(missed)


def check_balance(report, last_day):
    *items, total = report.balance
    assert sum(items) == total == sum(account.water for account in last_day.accounts.values())


def audit(season):
    report = parse_report(run(season))
    replays = list(replay_season(season, report))
    for replay in replays:
        check_gates_and_canal(replay)
        check_ditch(replay)
        check_times(replay)
        check_no_field_overfilled_or_overdrawn(replay)
        check_spills(replay)
        check_rows(replay)
        check_no_crop_drained(replay)
        check_no_needless_shortage(replay)
        check_emptied_first(replay)
    check_misses(report, replays)
    check_balance(report, replays[-1])
