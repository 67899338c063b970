#!/usr/bin/env python3
"""Checks surveys of 200,000 sections against a tolerance, where the answers are known.

This takes 5 seconds with --thorough. Without it, the program is a development build, which takes
nearly a minute on each survey even with no tolerance."""
import math
import random

from harness import adjust, grid_lines, marks_of, pairs_along

SIDE, SECTIONS_PER_LINE, SPUR = 71, 20, 1_200


def assess(sections, benchmarks, tolerance):
    """Takes (from, to, tenths, meters) for each section, and holds each benchmark at 0."""
    rows = [(a, b, f"{d / 1e4:.4f}", f"{m / 1e3:.3f}", "", "", "") for a, b, d, m in sections]
    options = ["--tolerance", str(tolerance)]
    return adjust(marks_of(sections), dict.fromkeys(benchmarks, 0), rows, options=options)


def check_grid():
    """Lines between junctions, with a spur, and a blunder of a meter in one line."""
    rng = random.Random(1)
    lines = grid_lines(SIDE, SECTIONS_PER_LINE)
    spur = ["J99", *(f"S{n}" for n in range(SPUR))]
    sections = [
        [a, b, rng.randint(-20, 20), round(10 ** rng.uniform(0, 5))]
        for a, b in pairs_along([*lines, spur])
    ]
    assert len(sections) == 200_000
    blunder = 2_500 * SECTIONS_PER_LINE
    sections[blunder + 7][2] += 10_000
    benchmarks = ["J0", "J3000", "J5040"]
    report = assess(sections, benchmarks, 4)
    summary = report.summary()
    over, heights, used = map(report.rows, ["Sections over", "Adjusted", "Residuals"])

    redundancy = len(lines) - (SIDE * SIDE - len(benchmarks))
    assert summary[4] == f"Unchecked: sections {SPUR}, heights {SPUR}"
    assert summary[5].endswith(f"(redundancy {redundancy})")
    assert all((row[-1] == "unchecked") == row[0].startswith("S") for row in heights)
    assert all(row[6:] == ["-", "-", "unchecked"] for row in used[-SPUR:])

    # A line's sections are checked as one, so the blunder's whole line comes first.
    checked = used[:-SPUR]
    assert all(row[6:] == checked[n - n % SECTIONS_PER_LINE][6:] for n, row in enumerate(checked))
    assert [row[0] for row in over[:SECTIONS_PER_LINE]] == [
        f"s{blunder + n}" for n in range(SECTIONS_PER_LINE)
    ]
    assert sorted(row[0] for row in over) == sorted(row[0] for row in used if row[8] == "over")

    # By Foster's theorem, the sections' shares of the lengths that they're allowed for add up to
    # the redundancy. The allowances are rounded, but that mostly cancels.
    shares = sum(float(row[4]) / (int(row[7]) / 40) ** 2 for row in checked)
    assert abs(shares - redundancy) < 0.5


def check_line():
    """One line between two benchmarks, of 100 km sections and a few of 1 m."""
    rng = random.Random(2)
    sections = [
        (f"M{n}", f"M{n + 1}", rng.randint(-9_999, 9_999), 1 if n % 50_000 == 7 else 100_000)
        for n in range(200_000)
    ]
    report = assess(sections, ["M0", "M200000"], 1000)
    heights, used = map(report.rows, ["Adjusted", "Residuals"])

    misclosure, total = sum(s[2] for s in sections), sum(s[3] for s in sections) / 1000
    figures = [str(misclosure), str(round(10_000 * math.sqrt(total)))]
    assert len(used) == 200_000 and all(row[6:8] == figures for row in used)

    meters = 0
    for row, section in zip(heights[1:], sections):
        meters += section[3]
        error = abs(misclosure) / 10 * math.sqrt(meters / 1000 * (total - meters / 1000)) / total
        assert abs(float(row[2]) - error) <= 0.005001


check_grid()
check_line()
