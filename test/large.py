#!/usr/bin/env python3
"""Runs the built program on large inputs, and audits the report using only its printed text."""
import os
import random
import re
import subprocess
from collections import Counter

rng = random.Random(1)


def simulate(stops, trips, party, miscounts):
    """Returns a run's counts, keyed by (visit, "on" or "off"), after that many slips of 1."""
    counts = Counter()
    for _ in range(trips):
        start, end = sorted(rng.sample(range(len(stops)), 2))
        riders = rng.randint(1, party)
        if stops[start] != stops[end]:
            counts[start, "on"] += riders
            counts[end, "off"] += riders
    for _ in range(miscounts):
        counts[rng.randrange(len(stops)), rng.choice(["on", "off"])] += 1
    return counts


def blocks(section):
    """Yields each run's name, the number in its heading, and its rows."""
    for block in section.split("\nRun ")[1:]:
        heading, *lines = block.strip().split("\n")
        name, number = re.match(r"(\S+): (\S+)", heading).groups()
        yield name, int(number.replace(",", "")), [line.split() for line in lines[1:]]


def audit(routes, trips, party, allowed):
    miscounts = {f"r{n}": rng.randrange(allowed + 3) for n in range(len(routes))}
    stops_of = dict(zip(miscounts, routes))
    counts = {name: simulate(stops_of[name], trips, party, miscounts[name]) for name in stops_of}
    rows = [
        f"{name},{stop},{counts[name][at, 'on']},{counts[name][at, 'off']}\n"
        for name, stops in stops_of.items()
        for at, stop in enumerate(stops)
    ]
    origins, destinations = routes[0][0::3], routes[0][1::3]
    command = [os.environ["PROGRAM"], "-", "--max-repair", str(allowed)]
    command += [f"--from={stop}" for stop in origins] + [f"--to={stop}" for stop in destinations]
    sheet = "run,stop,on,off\n" + "".join(rows)
    report = subprocess.run(command, input=sheet, stdout=subprocess.PIPE, text=True, check=True)

    summary, *rest = report.stdout.split("\n== ")
    sections = {section.split(" ")[0]: section for section in rest[:-2]}
    answers = [int(n.replace(",", "")) for n in re.findall(r"possible: +(\S+)", summary)]
    assert len(answers) == 2 and answers[0] < answers[1], answers

    # Undoing the miscounts is one repair, so the smallest can't be larger.
    for line in sections.get("Set", "").splitlines()[3:]:
        name, needed, limit = line.split()
        assert allowed == int(limit) < int(needed) <= miscounts[name], line
        del counts[name]

    for name, changes, repairs in blocks(sections["Repairs"]):
        assert changes <= min(allowed, miscounts[name]), name
        assert changes == sum(int(row[3]) - int(row[4]) for row in repairs), name
        for number, stop, kind, before, after in repairs:
            at = int(number) - 1
            assert stop == stops_of[name][at] and counts[name][at, kind] == int(before), name
            counts[name][at, kind] = int(after)

    for answer, section in zip(answers, rest[-2:]):
        tables = list(blocks(section))
        assert [name for name, _, _ in tables] == list(counts)
        assert answer == sum(asked for _, asked, _ in tables)
        for name, asked, table in tables:
            recounted = Counter()
            for start, origin, end, destination, riders, *mark in table:
                start, end, riders = int(start) - 1, int(end) - 1, int(riders)
                assert (origin, destination) == (stops_of[name][start], stops_of[name][end]), name
                assert start < end and origin != destination and riders > 0, name
                assert bool(mark) == (origin in origins and destination in destinations), name
                recounted[start, "on"] += riders
                recounted[end, "off"] += riders
            assert recounted == +counts[name], name
            assert asked == sum(int(row[4]) for row in table if row[5:]), name


def line(size):
    return [f"s{n}" for n in range(size)]


# A week of a busy route, with runs in both directions and runs that go out and back.
audit([line(60), line(60)[::-1], line(30) + line(30)[::-1]] * 500, trips=100, party=1, allowed=3)

# Far more stops than a real run has, with counts of up to about half the limit.
audit([line(1000)] * 2, trips=5000, party=30_000_000, allowed=20)
