#!/usr/bin/env python3
"""Adjusts a network of 100,000 marks, and checks the printed report against the spec's rules."""
import os
import random
import re
import subprocess
from collections import defaultdict, namedtuple
from decimal import Decimal

SIDE, MARKS_PER_LINE = 50, 20
Section = namedtuple("Section", "start end difference length epoch")


def make_survey():
    """A grid of junctions that are joined by lines of marks, with a few old or undated sections."""
    rng = random.Random(1)
    marks = [f"J{n}" for n in range(SIDE * SIDE)]
    lines = [(n, n + 1) for n in range(SIDE * SIDE) if (n + 1) % SIDE]
    lines += [(n, n + SIDE) for n in range(SIDE * (SIDE - 1))]
    pairs = []
    for first, last in lines:
        between = [f"M{first}_{last}_{n}" for n in range(MARKS_PER_LINE)]
        marks += between
        path = [f"J{first}", *between, f"J{last}"]
        pairs += [rng.sample(pair, 2) for pair in zip(path, path[1:])]

    rng.shuffle(pairs)
    truth = {mark: rng.randrange(9_000_000) for mark in marks}
    sections = {}
    for n, (start, end) in enumerate(pairs):
        difference = Decimal(truth[end] - truth[start] + rng.randint(-20, 20)) / 10_000
        length = Decimal(rng.randint(200, 3000)) / 1000
        epoch = rng.choices(["2020", "2015", ""], [98, 1, 1])[0]
        sections[f"s{n}"] = Section(start, end, difference, length, epoch)

    return marks, {mark: Decimal(truth[mark]) / 10_000 for mark in rng.sample(marks, 30)}, sections


def with_former_names(marks, benchmarks, sections):
    """The same survey, where each mark has two former names, and a row uses any of the three."""
    rng = random.Random(2)
    names = {mark: [mark, f"K {n}", f"{n:06}"] for n, mark in enumerate(marks)}
    return (
        ["mark,former_names", *(f"{mark},{'; '.join(names[mark][1:])}" for mark in marks)],
        {rng.choice(names[mark]): height for mark, height in benchmarks.items()},
        {
            name: s._replace(start=rng.choice(names[s.start]), end=rng.choice(names[s.end]))
            for name, s in sections.items()
        },
    )


def adjust(mark_lines, benchmarks, sections):
    """Runs the program, and returns the rows of each table in its report, split into words."""
    files = {
        "marks": mark_lines,
        "benchmarks": ["mark,height_m", *(f"{mark},{h}" for mark, h in benchmarks.items())],
        "sections": ["section,from,to,difference_m,length_km,epoch,instrument,observer"]
        + [f"{name},{','.join(map(str, s))},DL-3,Kim" for name, s in sections.items()],
        "condition": ["epoch >= 2019 and instrument != 'DL3' and observer starts_with 'k'"],
    }
    command = [os.environ["PROGRAM"]]
    for name, lines in files.items():
        with open(name, "w") as file:
            file.write("\n".join(lines) + "\n")
        command += [f"--{name}", name]

    report = subprocess.run(command, check=True, stdout=subprocess.PIPE, text=True).stdout
    assert report.splitlines()[2:4] == ["Warning: no section has instrument = 'DL3'", ""]
    return [[row.split() for row in table.splitlines()[2:]] for table in report.split("\n\n")[1:]]


marks, benchmarks, sections = make_survey()
tables = adjust(["mark", *marks], benchmarks, sections)
assert adjust(*with_former_names(marks, benchmarks, sections)) == tables

height_rows, group_rows, residual_rows, loop_rows, undecided = tables
heights = {row[0]: Decimal(row[1]) for row in height_rows}
groups = {mark: group for group, mark in group_rows}
used = {name: s for name, s in sections.items() if s.epoch == "2020"}

assert sorted([row[0] for row in height_rows] + [row[1] for row in group_rows]) == sorted(marks)
assert [row[0] for row in residual_rows] == list(used)
assert [row[0] for row in undecided] == [name for name, s in sections.items() if not s.epoch]
assert all(groups.get(s.start) == groups.get(s.end) for s in used.values())
assert all(heights[mark] == height for mark, height in benchmarks.items())
assert groups and len(loop_rows) > 500

# At the least-squares solution, the weighted residuals cancel at each free mark, to within the
# 0.01 mm that they're rounded to.
pull, weight = defaultdict(Decimal), defaultdict(Decimal)
for row in residual_rows:
    section, residual = used[row[0]], Decimal(row[5])
    if section.start in heights:
        assert section.difference + residual / 1000 == heights[section.end] - heights[section.start]
    for mark, sign in [(section.end, 1), (section.start, -1)]:
        pull[mark] += sign * residual / section.length
        weight[mark] += 1 / section.length

assert all(abs(pull[m]) <= weight[m] / 100 for m in marks if m not in benchmarks)

for _, misclosure, length, *route in loop_rows:
    total = total_length = 0
    for here, step, there in zip(route[::2], route[1::2], route[2::2]):
        sign, name = re.fullmatch(r"\[([+-])(\w+)\]", step).groups()
        section = used[name]
        assert (section.start, section.end) == ((here, there) if sign == "+" else (there, here))
        total += section.difference if sign == "+" else -section.difference
        total_length += section.length

    assert route[0] == route[-1] and total * 10_000 == int(misclosure)
    assert total_length == Decimal(length)
