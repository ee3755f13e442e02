#!/usr/bin/env python3
"""Runs the built program on a large sheet, and holds its CSV against its report."""
import csv
import io
import os
import random
import re
import subprocess

rng = random.Random(1)
stops = [f"s{n}" for n in range(12)]
names = ["0700", "7, express", 'the "owl"', "a;b", "\u00e9t\u00e9"]
runs = [(f"{rng.choice(names)} {n}", f"Jan {day}, 2027") for day in range(1, 76) for n in range(80)]


def counts():
    """Returns a run's ons and offs, with a few miscounts. Some runs' riders add up past 32 bits."""
    doors, party = [[0, 0] for _ in stops], rng.choice([1, 3, 45_000_000])
    for start in range(len(stops) - 1):
        for end in range(start + 1, len(stops)):
            riders = rng.randint(0, party * 2)
            doors[start][0] += riders
            doors[end][1] += riders
    for _ in range(rng.randint(0, 6)):
        rng.choice(doors)[rng.randrange(2)] += 1
    return doors


with open("counts.csv", "w", newline="", encoding="utf-8") as file:
    sheet = csv.writer(file, delimiter=";")
    sheet.writerow(["run", "date", "stop", "on", "off"])
    for run in runs:
        sheet.writerows([*run, stop, *doors] for stop, doors in zip(stops, counts()))


def trips(*options):
    question = [f"--from={stop}" for stop in stops[::3]] + [f"--to={stop}" for stop in stops[1::3]]
    command = [os.environ["PROGRAM"], "counts.csv", "--max-repair=3", *question, *options]
    outcome = subprocess.run(command, capture_output=True, check=True)
    return outcome.stdout.decode(), outcome.stderr.decode()


def number(text):
    return int(text.replace(",", ""))


def headings(section):
    """Returns each table's run, its riders who were asked about, and its riders in all."""
    found = re.findall(r"^Run (.*) \((.*)\): ([\d,]+) of ([\d,]+) rider", section, re.M)
    return [(name, date, number(asked), number(riders)) for name, date, asked, riders in found]


for options in [[], ["--doubt=4%"]]:
    report, _ = trips(*options)
    summary, set_aside, *_, smallest, largest = report.split("\n== ")
    if not options:
        usual = headings(smallest)

    printed, warnings = trips(*options, "--csv")
    header, *rows = csv.reader(io.StringIO(printed), strict=True)
    assert header == ["run", "date", "riders", "smallest", "largest"], header
    assert rows == [
        [name, date, str(riders), str(low[2]), str(high[2])]
        for (name, date, _, riders), low, high in zip(usual, headings(smallest), headings(largest))
    ]

    totals = re.findall(r"(?:out of|possible:) +([\d,]+)", summary)
    sums = [sum(int(row[column]) for row in rows) for column in [3, 4, 2]]
    assert sums == [number(total) for total in totals], summary

    # Every run is either a row or a warning.
    assert warnings.endswith("== " + set_aside), warnings[:200]
    assert ("Other repairs" in warnings) == (not options), warnings[:200]
    left_out = set(re.findall(r"^(.*) \((.*)\) ", set_aside, re.M))
    assert left_out and [tuple(row[:2]) for row in rows] == [r for r in runs if r not in left_out]
