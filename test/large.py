#!/usr/bin/env python3
"""Runs the built program on large inputs, and audits the report using only its printed text."""
import os
import random
import re
import subprocess
from collections import Counter
from fractions import Fraction

rng = random.Random(1)


def simulate(stops, trips, party, miscounts):
    """Returns a run's counts, keyed by (visit, "on" or "off"), after that many slips of 1."""
    counts = Counter()
    for _ in range(trips):
        start, end = sorted(rng.sample(range(len(stops)), 2))
        riders = rng.randint(1, party)
        if stops[start] != stops[end]:
            counts[start, "on"] += riders
            counts[end, "off"] += riders
    for _ in range(miscounts):
        counts[rng.randrange(len(stops)), rng.choice(["on", "off"])] += 1
    return counts


def numbers(text):
    return [int(number.replace(",", "")) for number in re.findall(r"\d[\d,]*", text)]


def blocks(section):
    """Yields each run's name, the numbers in its heading, and its rows."""
    for block in section.split("\nRun ")[1:]:
        heading, *lines = block.strip().split("\n")
        name, summary = heading.split(": ")
        yield name, numbers(summary), [line.split() for line in lines[1:]]


def total(counts, door):
    return sum(count for (_, kind), count in counts.items() if kind == door)


def most_changes(allowance, counts):
    if allowance.endswith("%"):
        return Fraction(allowance[:-1]) * sum(counts.values()) // 100
    return int(allowance)


def name_stops(origins, destinations):
    return [f"--from={stop}" for stop in origins] + [f"--to={stop}" for stop in destinations]


def name_groups(origins, destinations):
    """Names each end by one stop and two groups that overlap, in a file whose rows are shuffled."""
    options, rows = ["--groups=groups.csv"], []
    for end, (first, *others) in [("from", origins), ("to", destinations)]:
        middle = len(others) // 2
        rows += [f"{end} a,{stop}\n" for stop in others[: middle + 1]]
        rows += [f"{end} b,{stop}\n" for stop in others[middle:]]
        rows += [f"not asked,{stop}\n" for stop in others]
        options += [f"--{end}={name}" for name in [f"{end} a", first, f"{end} b"]]
    rng.shuffle(rows)
    with open("groups.csv", "w") as file:
        file.write("group,stop\n" + "".join(rows))
    return options


def report_on(rows, command):
    """An out-and-back run may have two equal rows where it turns, and those need a sequence."""
    sheet = "run,stop,on,off\n" + "".join(rows)
    doubled = [n for n, (a, b) in enumerate(zip(rows, rows[1:]), 3) if a == b and ",0,0" not in b]
    if doubled:
        refusal = subprocess.run(command, input=sheet, capture_output=True, text=True)
        assert (refusal.returncode, refusal.stdout) == (2, "")
        assert f"line {doubled[0]}: this row repeats" in refusal.stderr, refusal.stderr
        sheet = "sequence,run,stop,on,off\n" + "".join(f"{n},{row}" for n, row in enumerate(rows))
    return subprocess.check_output(command, input=sheet, text=True)


def audit(routes, ends, trips, party, slips, allowance, naming=name_stops, both_ways=False):
    """Gives each run up to `slips` miscounts, and returns how many runs were set aside."""
    miscounts = {f"r{n}": rng.randint(0, slips) for n in range(len(routes))}
    stops_of = dict(zip(miscounts, routes))
    counts = {name: simulate(stops_of[name], trips, party, miscounts[name]) for name in stops_of}
    allowed = {name: most_changes(allowance, counts[name]) for name in counts}
    rows = [
        f"{name},{stop},{counts[name][at, 'on']},{counts[name][at, 'off']}\n"
        for name, stops in stops_of.items()
        for at, stop in enumerate(stops)
    ]
    origins, destinations = ends
    pairs = {(origin, destination) for origin in origins for destination in destinations}
    command = [os.environ["PROGRAM"], "-", "--max-repair", allowance] + naming(*ends)
    if both_ways:
        pairs |= {(destination, origin) for origin, destination in pairs}
        command.append("--both-ways")

    summary, *rest = report_on(rows, command).split("\n== ")
    sections = {section.split(" ")[0]: section for section in rest[:-2]}
    heading, answers, coverage = summary.split("\n\n")
    listed = re.match(r"Riders from (.*)\n +to (.*)", heading).groups()
    assert [sorted(stops.split(", ")) for stops in listed] == [sorted(stops) for stops in ends]
    assert heading.endswith("or the other way") == both_ways, heading
    answers = numbers(answers)
    assert len(answers) == 2 and answers[0] < answers[1], answers

    # A repair has to even up the ons and offs, and undoing the miscounts is one that does.
    for line in sections.get("Set", "").splitlines()[3:]:
        name, needed, limit = line.split()
        imbalance = abs(total(counts[name], "on") - total(counts[name], "off"))
        assert allowed[name] == int(limit) < int(needed), line
        assert int(needed) in range(imbalance, miscounts[name] + 1, 2), line
        del counts[name]
    if "Set" in sections:
        assert numbers(sections["Set"])[0] == len(routes) - len(counts)

    repaired = list(blocks(sections["Repairs"]))
    for name, [changes], repairs in repaired:
        assert 0 < changes <= min(allowed[name], miscounts[name]), name
        assert all(int(row[3]) > int(row[4]) for row in repairs), name
        assert changes == sum(int(row[3]) - int(row[4]) for row in repairs), name
        for number, stop, kind, before, after in repairs:
            at = int(number) - 1
            assert stop == stops_of[name][at] and counts[name][at, kind] == int(before), name
            counts[name][at, kind] = int(after)

    all_riders = sum(total(run, "on") for run in counts.values())
    assert numbers(coverage) == [all_riders, len(counts), len(repaired)], coverage

    for answer, section in zip(answers, rest[-2:]):
        tables = list(blocks(section))
        assert [name for name, _, _ in tables] == list(counts)
        assert [answer] == numbers(section.splitlines()[0])
        assert answer == sum(asked for _, [asked, _], _ in tables)
        for name, [asked, aboard], table in tables:
            recounted = Counter()
            for start, origin, end, destination, riders, *mark in table:
                start, end, riders = int(start) - 1, int(end) - 1, int(riders)
                assert (origin, destination) == (stops_of[name][start], stops_of[name][end]), name
                assert start < end and origin != destination and riders > 0, name
                assert bool(mark) == ((origin, destination) in pairs), name
                recounted[start, "on"] += riders
                recounted[end, "off"] += riders
            assert recounted == +counts[name], name
            assert asked == sum(int(row[4]) for row in table if row[5:]), name
            assert aboard == total(recounted, "on"), name

    return len(routes) - len(counts)


def line(size):
    return [f"s{n}" for n in range(size)]


def every_third(stops):
    return stops[0::3], stops[1::3]


# A week of a busy route, with runs in both directions and runs that go out and back.
busy = [line(60), line(60)[::-1], line(30) + line(30)[::-1]]
assert audit(busy * 500, every_third(line(60)), trips=100, party=1, slips=5, allowance="3")

# Far more stops than a real run has, with counts of up to about half the limit.
long = line(1000)
audit([long] * 2, every_third(long), trips=5000, party=30_000_000, slips=22, allowance="20")

# Every mix of the options. The two ends share stops, so some riders fit both directions.
for allowance in ["4", "1%", "1.25%"]:
    for naming in [name_stops, name_groups]:
        for both_ways in [False, True]:
            assert audit(
                busy * 15,
                (line(60)[:20], line(60)[12:45]),
                trips=100,
                party=3,
                slips=40,  # Most cancel out, and some runs have to be past each allowance.
                allowance=allowance,
                naming=naming,
                both_ways=both_ways,
            )
