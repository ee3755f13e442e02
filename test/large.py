#!/usr/bin/env python3
"""Runs the built program on large inputs, and audits the report using only its printed text."""
import os
import random
import re
import subprocess
from collections import Counter
from fractions import Fraction

rng = random.Random(1)


def draw_trips(stops, trips, party):
    """Yields (start, end, riders) for up to that many trips, leaving out the impossible ones."""
    for _ in range(trips):
        start, end = sorted(rng.sample(range(len(stops)), 2))
        riders = rng.randint(1, party)
        if stops[start] != stops[end]:
            yield start, end, riders


def simulate(stops, trips, party, miscounts):
    """Returns a run's counts, keyed by (visit, "on" or "off"), after that many slips of 1."""
    counts = Counter()
    for start, end, riders in draw_trips(stops, trips, party):
        counts[start, "on"] += riders
        counts[end, "off"] += riders
    for _ in range(miscounts):
        counts[rng.randrange(len(stops)), rng.choice(["on", "off"])] += 1
    return counts


def miscount(stops, trips, party, pairs):
    """Returns counts with 2% missed and 2% doubled, how wrong they are, and the true answer."""
    actual, counts, asked = Counter(), Counter(), 0
    for start, end, riders in draw_trips(stops, trips, party):
        asked += riders * ((stops[start], stops[end]) in pairs)
        for door in [(start, "on"), (end, "off")]:
            actual[door] += riders
            counts[door] += riders * rng.choices([0, 1, 2], [2, 96, 2])[0]
    return counts, sum(abs(actual[door] - counts[door]) for door in actual), asked


def numbers(text):
    return [int(number.replace(",", "")) for number in re.findall(r"\d[\d,]*", text)]


def blocks(section):
    """Yields each run's name, the numbers in its heading, and its rows."""
    for block in section.split("\nRun ")[1:]:
        heading, *lines = block.strip().split("\n")
        name, summary = heading.split(": ")
        yield name, numbers(summary), [line.split() for line in lines[1:]]


def total(counts, door):
    return sum(count for (_, kind), count in counts.items() if kind == door)


def most_changes(allowance, counts):
    if allowance.endswith("%"):
        return Fraction(allowance[:-1]) * sum(counts.values()) // 100
    return int(allowance)


def name_stops(origins, destinations):
    return [f"--from={stop}" for stop in origins] + [f"--to={stop}" for stop in destinations]


def name_groups(origins, destinations):
    """Names each end by one stop and two groups that overlap, in a file whose rows are shuffled."""
    options, rows = ["--groups=groups.csv"], []
    for end, (first, *others) in [("from", origins), ("to", destinations)]:
        middle = len(others) // 2
        rows += [f"{end} a,{stop}\n" for stop in others[: middle + 1]]
        rows += [f"{end} b,{stop}\n" for stop in others[middle:]]
        rows += [f"not asked,{stop}\n" for stop in others]
        options += [f"--{end}={name}" for name in [f"{end} a", first, f"{end} b"]]
    rng.shuffle(rows)
    with open("groups.csv", "w") as file:
        file.write("group,stop\n" + "".join(rows))
    return options


def set_up(routes, ends, both_ways=False):
    """Returns each run's stops by its name, and the pairs of stops that are asked about."""
    pairs = {(origin, destination) for origin in ends[0] for destination in ends[1]}
    if both_ways:
        pairs |= {(destination, origin) for origin, destination in pairs}
    return {f"r{n}": stops for n, stops in enumerate(routes)}, pairs


def report_on(stops_of, counts, options):
    """Runs the program on these counts, and returns the sections of its report."""
    command = [os.environ["PROGRAM"], "-"] + options
    rows = [
        f"{name},{stop},{counts[name][at, 'on']},{counts[name][at, 'off']}\n"
        for name, stops in stops_of.items()
        for at, stop in enumerate(stops)
    ]
    sheet = "run,stop,on,off\n" + "".join(rows)

    # An out-and-back run may have two equal rows where it turns, and those need a sequence.
    doubled = [n for n, (a, b) in enumerate(zip(rows, rows[1:]), 3) if a == b and ",0,0" not in b]
    if doubled:
        refusal = subprocess.run(command, input=sheet, capture_output=True, text=True)
        assert (refusal.returncode, refusal.stdout) == (2, "")
        assert f"line {doubled[0]}: this row repeats" in refusal.stderr, refusal.stderr
        sheet = "sequence,run,stop,on,off\n" + "".join(f"{n},{row}" for n, row in enumerate(rows))
    return subprocess.check_output(command, input=sheet, text=True).split("\n== ")


def apply_changes(rows, stops, counts):
    """Returns the counts as a table of changes leaves them, and how many changes that took."""
    changed, changes = counts.copy(), 0
    for number, stop, kind, before, after in rows:
        at, before, after = int(number) - 1, int(before), int(after)
        assert stop == stops[at] and changed[at, kind] == before, (at, kind)
        assert 0 <= after <= 1_000_000_000 and after != before, (at, kind)
        changed[at, kind] = after
        changes += abs(after - before)
    return changed, changes


def tables_behind(answer, section, names):
    """Returns a section's blocks, once it's seen to have this answer and a block for each run."""
    tables = list(blocks(section))
    assert [name for name, _, _ in tables] == list(names)
    assert [answer] == numbers(section.splitlines()[0])
    return tables


def check_table(table, stops, counts, pairs, asked, aboard):
    recounted = Counter()
    for start, origin, end, destination, riders, *mark in table:
        start, end, riders = int(start) - 1, int(end) - 1, int(riders)
        assert (origin, destination) == (stops[start], stops[end]), (start, end)
        assert start < end and origin != destination and riders > 0, (start, end)
        assert bool(mark) == ((origin, destination) in pairs), (start, end)
        recounted[start, "on"] += riders
        recounted[end, "off"] += riders
    assert recounted == +counts, (recounted, counts)
    assert asked == sum(int(row[4]) for row in table if row[5:]), asked
    assert aboard == total(recounted, "on"), aboard


def audit(routes, ends, trips, party, slips, allowance, naming=name_stops, both_ways=False):
    """Gives each run up to `slips` miscounts, and returns how many runs were set aside."""
    stops_of, pairs = set_up(routes, ends, both_ways)
    miscounts = {name: rng.randint(0, slips) for name in stops_of}
    counts = {name: simulate(stops_of[name], trips, party, miscounts[name]) for name in stops_of}
    allowed = {name: most_changes(allowance, counts[name]) for name in counts}
    options = ["--max-repair", allowance] + naming(*ends) + (["--both-ways"] if both_ways else [])

    summary, *rest = report_on(stops_of, counts, options)
    sections = {section.split(" ")[0]: section for section in rest[:-2]}
    heading, answers, coverage = summary.split("\n\n")
    listed = re.match(r"Riders from (.*)\n +to (.*)", heading).groups()
    assert [sorted(stops.split(", ")) for stops in listed] == [sorted(stops) for stops in ends]
    assert heading.endswith("or the other way") == both_ways, heading
    answers = numbers(answers)
    assert len(answers) == 2 and answers[0] < answers[1], answers

    # A repair has to even up the ons and offs, and undoing the miscounts is one that does.
    for line in sections.get("Set", "").splitlines()[3:]:
        name, needed, limit = line.split()
        imbalance = abs(total(counts[name], "on") - total(counts[name], "off"))
        assert allowed[name] == int(limit) < int(needed), line
        assert int(needed) in range(imbalance, miscounts[name] + 1, 2), line
        del counts[name]
    if "Set" in sections:
        assert numbers(sections["Set"])[0] == len(routes) - len(counts)

    repaired = list(blocks(sections["Repairs"]))
    for name, [changes], repairs in repaired:
        assert 0 < changes <= min(allowed[name], miscounts[name]), name
        assert all(int(row[3]) > int(row[4]) for row in repairs), name
        counts[name], listed_changes = apply_changes(repairs, stops_of[name], counts[name])
        assert changes == listed_changes, name

    all_riders = sum(total(run, "on") for run in counts.values())
    assert numbers(coverage) == [all_riders, len(counts), len(repaired)], coverage

    for answer, section in zip(answers, rest[-2:]):
        tables = tables_behind(answer, section, counts)
        assert answer == sum(asked for _, [asked, _], _ in tables)
        for name, [asked, aboard], table in tables:
            check_table(table, stops_of[name], counts[name], pairs, asked, aboard)

    return len(routes) - len(counts)


def audit_doubt(routes, ends, trips, party, limits):
    """Each limit must give every run more than the last. Returns how many took in the truth."""
    stops_of, pairs = set_up(routes, ends)
    counts, wrong_by, truth = {}, {}, {}
    for name, stops in stops_of.items():
        counts[name], wrong_by[name], truth[name] = miscount(stops, trips, party, pairs)
    options = name_stops(*ends)

    summary, repairs, *_ = report_on(stops_of, counts, options)
    needed = Counter({name: changes for name, [changes], _ in blocks(repairs)})
    usual = numbers(summary.split("\n\n", 1)[1])[:3]
    narrower, covering = usual[:2], 0
    for limit in limits:
        budgets = {name: max(most_changes(limit, counts[name]), needed[name]) for name in counts}
        summary, *sections = report_on(stops_of, counts, options + ["--doubt", limit])
        smallest, largest, *basis = numbers(summary.split("\n\n", 1)[1])
        assert basis == [sum(budgets.values()), len(routes)] + usual, summary
        assert smallest <= narrower[0] and narrower[1] <= largest, summary
        narrower = [smallest, largest]
        if all(wrong_by[name] <= budgets[name] for name in counts):
            assert smallest <= sum(truth.values()) <= largest, summary
            covering += 1

        assert len(sections) == 2
        for answer, section in zip(narrower, sections):
            for name, [*riders, used, budget], lines in tables_behind(answer, section, counts):
                asked, aboard = riders or [0, 0]
                changes = [row for row in lines if row[2:3] in (["on"], ["off"])]
                table = lines[len(changes) + 2 :] if changes else lines
                changed, listed_changes = apply_changes(changes, stops_of[name], counts[name])
                assert used == listed_changes, name
                assert needed[name] <= used <= budget == budgets[name], name
                check_table(table, stops_of[name], changed, pairs, asked, aboard)
                answer -= asked
            assert answer == 0

    return covering


def line(size):
    return [f"s{n}" for n in range(size)]


def every_third(stops):
    return stops[0::3], stops[1::3]


# A week of a busy route, with runs in both directions and runs that go out and back.
busy = [line(60), line(60)[::-1], line(30) + line(30)[::-1]]
assert audit(busy * 500, every_third(line(60)), trips=100, party=1, slips=5, allowance="3")

# Far more stops than a real run has, with counts of up to about half the limit.
long = line(1000)
audit([long] * 2, every_third(long), trips=5000, party=30_000_000, slips=22, allowance="20")

# Every mix of the options. The two ends share stops, so some riders fit both directions.
for allowance in ["4", "1%", "1.25%"]:
    for naming in [name_stops, name_groups]:
        for both_ways in [False, True]:
            assert audit(
                busy * 15,
                (line(60)[:20], line(60)[12:45]),
                trips=100,
                party=3,
                slips=40,  # Most cancel out, and some runs have to be past each allowance.
                allowance=allowance,
                naming=naming,
                both_ways=both_ways,
            )

# A day with doubt, from none to the most, for a split and for stops all along the route.
for ends in [(line(60)[:30], line(60)[30:]), every_third(line(60))]:
    limits = ["0", "4", "4%", "15%", "100%", "1000000000"]
    assert audit_doubt(busy * 67, ends, trips=100, party=1, limits=limits) == 3

# Huge counts, whose budgets don't fit in 32 bits, on that day and on a very long run.
for routes, trips in [(busy * 67, 300), ([long], 5000)]:
    ends = every_third(routes[0])
    assert audit_doubt(routes, ends, trips, party=30_000_000, limits=["0", "15%", "100%"]) == 2
