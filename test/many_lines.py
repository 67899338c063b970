#!/usr/bin/env python3
"""Times surveys of 200,000 sections where many lines meet at one mark, and checks their loops.

This takes 25 seconds with --thorough. A development build takes far longer on each survey."""
import math
import random

from harness import adjust, marks_of, pairs_along


def sections_of(lines):
    """Takes (from, to, count of sections) for each line, and returns each section's two marks."""
    return pairs_along(
        [start, *(f"P{n}_{step}" for step in range(1, count)), end]
        for n, (start, end, count) in enumerate(lines)
    )


def run(sections, benchmarks, options, limit):
    rows = [(a, b, "0.0001", "0.1", "2020", "DL-3", "Kim") for a, b in sections]
    held = dict.fromkeys(benchmarks, 100)
    return adjust(marks_of(sections), held, rows, options=options, limit=limit)


def loop_sizes(sections, benchmark, limit, options=()):
    loops = run(sections, [benchmark], options, limit).rows("Loop")
    return [sum(word.startswith("[") for word in row) for row in loops]


def time_limit():
    """Ten seconds, unless this machine or build is slow even where no lines meet."""
    runs = [(f"B{n}", f"B{n}", 100) for n in range(2000)]
    report = run(sections_of(runs), [start for start, _, _ in runs], ["--tolerance", "4"], 600)
    return max(10, math.ceil(5 * report.seconds))


def check_even_lines(limit):
    spokes = [("A", f"R{n}", 200) for n in range(500)]
    ring = [(f"R{n}", f"R{(n + 1) % 500}", 200) for n in range(500)]
    for lines, sizes in [
        ([("A", "A", 100)] * 2000, [100] * 2000),
        ([("A", "B", 100)] * 2000, [200] * 1999),
        (spokes + ring, [600] * 500),
    ]:
        for options in [[], ["--tolerance", "4"]]:
            assert loop_sizes(sections_of(lines), "A", limit, options) == sizes


def check_busy_lines(limit):
    """Lines that are run twice, or have a spur at each mark, are lines too."""
    lines = sections_of([("A", "B", 100)] * 1000)
    assert sorted(loop_sizes(lines * 2, "A", limit)) == [2] * 100_000 + [200] * 999
    spurs = [(start, f"S{n}") for n, (start, _) in enumerate(lines)]
    assert loop_sizes(lines + spurs, "A", limit) == [200] * 999


def draw_lines(rng, hub_count):
    """2,000 lines of any length. Most leave a hub, for any hub or for a junction on a ring."""
    hubs = [f"H{n}" for n in range(hub_count)]
    ring = [f"R{n}" for n in range(rng.choice([0, 100, 600]))]
    ends = list(zip(ring, ring[1:] + ring[:1])) + [(rng.choice(hubs), mark) for mark in ring]
    ends += list(zip(hubs, hubs[1:]))
    ends += [(rng.choice(hubs), rng.choice(hubs)) for _ in range(2000 - len(ends))]
    return [(start, end, rng.randint(50, 150)) for start, end in ends]


def check_drawn_lines(limit):
    """The rows are in any order, and the benchmark is any mark."""
    for seed, hub_count in enumerate([1, 2, 2, 3, 5, 20]):
        rng = random.Random(seed)
        sections = sections_of(draw_lines(rng, hub_count))
        rng.shuffle(sections)
        sizes = loop_sizes(sections, rng.choice(sections)[0], limit)
        assert len(sizes) == len(sections) - len(marks_of(sections)) + 1
        assert sum(sizes) <= 3 * len(sections)


limit = time_limit()
check_even_lines(limit)
check_busy_lines(limit)
check_drawn_lines(limit)
