"""Writes a season's files, runs the built program on them, and takes its report apart."""
import dataclasses
import os
import re
import subprocess
import time
from dataclasses import astuple, dataclass
from datetime import date
from fractions import Fraction
from pathlib import Path
from typing import Optional, Union


@dataclass
class Field:
    name: str
    area: int
    bund: int
    start: int
    seepage: int
    planted: date
    empty_on: Optional[date] = None

    def volume(self, millimetres):
        return Fraction(millimetres) * Fraction(self.area, 1000)


@dataclass
class Stage:
    days: int
    low: int
    high: int


@dataclass
class Day:
    date: date
    rain: Union[int, str]  # as text if it has decimal places
    evaporation: Union[int, str]
    supply: int
    gate_hours: Optional[int] = None
    ditch_limit: Optional[int] = None

    @property
    def hours(self):
        return 24 if self.gate_hours is None else self.gate_hours


@dataclass
class Season:
    fields: list  # from the top down
    links: list  # each gate, as the names at its two ends
    stages: list
    days: list
    rates: dict = dataclasses.field(default_factory=dict)  # by link


@dataclass
class Move:
    """A turn or a spill."""
    source: str
    to: str
    volume: Fraction
    time: str
    is_spill: bool

    @property
    def link(self):
        return self.source, self.to


@dataclass
class FieldRow:
    stage: str
    wanted: str
    end: str
    note: str


@dataclass
class PrintedDay:
    ditch_heading: list  # what the ditch took and its limit, if it has one
    moves: list  # in the printed order
    rows: dict  # by field


@dataclass
class Spell:
    field: str
    first: date
    last: date
    problem: str
    worst: Fraction
    why: str


@dataclass
class Report:
    days: list
    balance: list  # each line's volume, which is negative for water that left
    spells: list


def write(name, header, rows):
    lines = [",".join("" if cell is None else str(cell) for cell in row) for row in rows]
    Path(name).write_text("\n".join([header] + lines) + "\n")


def run(season):
    write("fields.csv", "field,area_m2,bund_mm,start_mm,seepage_mm,planted,empty_on",
          map(astuple, season.fields))
    write("connections.csv", "from,to,m3_per_hour",
          [(*link, season.rates.get(link)) for link in season.links])
    write("stages.csv", "stage,days,min_mm,max_mm",
          [("stage", *astuple(stage)) for stage in season.stages])
    write("forecast.csv", "date,rain_mm,evaporation_mm,canal_m3,gate_hours,ditch_m3",
          map(astuple, season.days))
    began = time.time()
    output = subprocess.run([os.environ["PROGRAM"], "."], check=True, stdout=subprocess.PIPE)
    seconds = time.time() - began
    print(f"{len(season.fields)} fields for {len(season.days)} days took {seconds:.1f} s")
    return output.stdout.decode()


DAY_HEADING = re.compile(r"^\d+-\d+-\d+: ", re.M)
DITCH_HEADING = re.compile(r".* m3 used(?:, (\S+) of the ditch's (\S+))?\n")
MOVE_ROW = re.compile(r"^  (\d+|spill) +(\S+) +(\S+) +(\S+) +\S+ +\S+ *(\S*)$", re.M)
FIELD_ROW = re.compile(r"^  (f\d+) +(stage|no crop|emptying) +(\S+)(?: +\S+){5} +(\S+) *(.*)", re.M)
BALANCE_ROW = re.compile(r"^  ([-+= ]) [A-Z][a-z ]+?  +([\d.]+)$", re.M)
SPELL_ROW = re.compile(
    r"^  (\S+) +(\d+-\d+-\d+) +(\S+) +(too shallow|too deep|overtopped) +(\S+) +(.*)", re.M)


def parse_day(text):
    return PrintedDay(
        ditch_heading=[Fraction(m3) for m3 in DITCH_HEADING.match(text).groups() if m3],
        moves=[
            Move(source, to, Fraction(volume), printed_time, is_spill=label == "spill")
            for label, source, to, volume, printed_time in MOVE_ROW.findall(text)
        ],
        rows={name: FieldRow(*cells) for name, *cells in FIELD_ROW.findall(text)},
    )


def parse_report(text):
    return Report(
        days=[parse_day(section) for section in DAY_HEADING.split(text)[1:]],
        balance=[
            Fraction(volume) * (-1 if sign == "-" else 1)
            for sign, volume in BALANCE_ROW.findall(text)
        ],
        spells=[
            Spell(name, date.fromisoformat(first), date.fromisoformat(last), problem,
                  Fraction(worst), why)
            for name, first, last, problem, worst, why in SPELL_ROW.findall(text)
        ],
    )
