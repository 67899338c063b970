#!/usr/bin/env python3
"""Adjusts a network of 100,000 marks, and checks the printed report against the spec's rules."""
import random
import re
from collections import defaultdict, namedtuple
from decimal import Decimal

from harness import adjust, grid_lines, pairs_along

SIDE, SECTIONS_PER_LINE = 50, 21
CONDITION = "epoch >= 2019 and instrument != 'DL3' and observer starts_with 'k'"
Section = namedtuple("Section", "start end difference length epoch instrument observer")


def make_survey():
    """A grid of junctions that are joined by lines of marks, with a few old or undated sections."""
    rng = random.Random(1)
    lines = grid_lines(SIDE, SECTIONS_PER_LINE)
    marks = [f"J{n}" for n in range(SIDE * SIDE)] + [mark for line in lines for mark in line[1:-1]]
    pairs = [rng.sample(pair, 2) for pair in pairs_along(lines)]
    rng.shuffle(pairs)
    truth = {mark: rng.randrange(9_000_000) for mark in marks}
    sections = {}
    for n, (start, end) in enumerate(pairs):
        difference = Decimal(truth[end] - truth[start] + rng.randint(-20, 20)) / 10_000
        length = Decimal(rng.randint(200, 3000)) / 1000
        epoch = rng.choices(["2020", "2015", ""], [98, 1, 1])[0]
        sections[f"s{n}"] = Section(start, end, difference, length, epoch, "DL-3", "Kim")

    return marks, {mark: Decimal(truth[mark]) / 10_000 for mark in rng.sample(marks, 30)}, sections


def adjust_with_former_names(marks, benchmarks, sections):
    """Gives each mark two former names, and has each row use any of its three."""
    rng = random.Random(2)
    former_names = {mark: [f"K {n}", f"{n:06}"] for n, mark in enumerate(marks)}

    def any_name(mark):
        return rng.choice([mark, *former_names[mark]])

    return adjust(
        marks,
        {any_name(mark): height for mark, height in benchmarks.items()},
        [s._replace(start=any_name(s.start), end=any_name(s.end)) for s in sections],
        CONDITION,
        former_names=former_names,
    )


marks, benchmarks, sections = make_survey()
report = adjust(marks, benchmarks, sections.values(), CONDITION)
assert report.summary()[2:] == ["Warning: no section has instrument = 'DL3'"]
assert adjust_with_former_names(marks, benchmarks, sections.values()).text == report.text

height_rows, group_rows, residual_rows, loop_rows, undecided = map(
    report.rows, ["Adjusted", "Cut-off", "Residuals", "Loop", "Undecided"]
)
heights = {row[0]: Decimal(row[1]) for row in height_rows}
groups = {mark: group for group, mark in group_rows}
used = {name: s for name, s in sections.items() if s.epoch == "2020"}

assert sorted([row[0] for row in height_rows] + [row[1] for row in group_rows]) == sorted(marks)
assert [row[0] for row in residual_rows] == list(used)
assert [row[0] for row in undecided] == [name for name, s in sections.items() if not s.epoch]
assert all(groups.get(s.start) == groups.get(s.end) for s in used.values())
assert all(heights[mark] == height for mark, height in benchmarks.items())
assert groups and len(loop_rows) > 500

# At the least-squares solution, the weighted residuals cancel at each free mark, to within the
# 0.01 mm that they're rounded to.
pull, weight = defaultdict(Decimal), defaultdict(Decimal)
for row in residual_rows:
    section, residual = used[row[0]], Decimal(row[5])
    if section.start in heights:
        assert section.difference + residual / 1000 == heights[section.end] - heights[section.start]
    for mark, sign in [(section.end, 1), (section.start, -1)]:
        pull[mark] += sign * residual / section.length
        weight[mark] += 1 / section.length

assert all(abs(pull[m]) <= weight[m] / 100 for m in marks if m not in benchmarks)

for _, misclosure, length, *route in loop_rows:
    total = total_length = 0
    for here, step, there in zip(route[::2], route[1::2], route[2::2]):
        sign, name = re.fullmatch(r"\[([+-])(\w+)\]", step).groups()
        section = used[name]
        assert (section.start, section.end) == ((here, there) if sign == "+" else (there, here))
        total += section.difference if sign == "+" else -section.difference
        total_length += section.length

    assert route[0] == route[-1] and total * 10_000 == int(misclosure)
    assert total_length == Decimal(length)
