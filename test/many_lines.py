#!/usr/bin/env python3
"""Times surveys of 200,000 sections where many lines meet at one mark, and checks their loops.

This takes 25 seconds with --thorough. A development build takes far longer on each survey."""
import math
import os
import random
import resource
import subprocess


def sections_of(lines):
    """Takes (from, to, count of sections) for each line, and returns each section's two marks."""
    sections = []
    for n, (start, end, count) in enumerate(lines):
        path = [start, *(f"P{n}_{step}" for step in range(1, count)), end]
        sections += zip(path, path[1:])
    return sections


def adjust(sections, benchmarks, options, limit):
    """Returns the seconds of CPU time that the program took, and the sizes of its loops."""
    files = {
        "marks": ["mark", *dict.fromkeys(mark for pair in sections for mark in pair)],
        "benchmarks": ["mark,height_m", *(f"{mark},100" for mark in benchmarks)],
        "sections": ["section,from,to,difference_m,length_km,epoch,instrument,observer"]
        + [f"s{n},{a},{b},0.0001,0.1,2020,DL-3,Kim" for n, (a, b) in enumerate(sections)],
        "condition": ["true"],
    }
    command = [os.environ["PROGRAM"], *options]
    for name, lines in files.items():
        with open(name, "w") as file:
            file.write("\n".join(lines) + "\n")
        command += [f"--{name}", name]

    def set_limit():
        resource.setrlimit(resource.RLIMIT_CPU, (limit, limit))

    before = os.times().children_user
    run = subprocess.run(command, stdout=subprocess.PIPE, text=True, preexec_fn=set_limit)
    seconds = os.times().children_user - before
    assert run.returncode == 0, f"it stopped after {seconds:.0f} of the {limit} seconds allowed"
    loops = run.stdout.split("\n\n")[-2].splitlines()[2:]
    return seconds, [row.count("[") for row in loops]


def time_limit():
    """Ten seconds, unless this machine or build is slow even where no lines meet."""
    runs = [(f"B{n}", f"B{n}", 100) for n in range(2000)]
    seconds, _ = adjust(sections_of(runs), [run[0] for run in runs], ["--tolerance", "4"], 600)
    return max(10, math.ceil(5 * seconds))


def check_even_lines(limit):
    spokes = [("A", f"R{n}", 200) for n in range(500)]
    ring = [(f"R{n}", f"R{(n + 1) % 500}", 200) for n in range(500)]
    for lines, sizes in [
        ([("A", "A", 100)] * 2000, [100] * 2000),
        ([("A", "B", 100)] * 2000, [200] * 1999),
        (spokes + ring, [600] * 500),
    ]:
        for options in [[], ["--tolerance", "4"]]:
            assert adjust(sections_of(lines), ["A"], options, limit)[1] == sizes


def check_busy_lines(limit):
    """Lines that are run twice, or have a spur at each mark, are lines too."""
    lines = sections_of([("A", "B", 100)] * 1000)
    assert sorted(adjust(lines * 2, ["A"], [], limit)[1]) == [2] * 100_000 + [200] * 999
    spurs = [(start, f"S{n}") for n, (start, _) in enumerate(lines)]
    assert adjust(lines + spurs, ["A"], [], limit)[1] == [200] * 999


def draw_lines(rng, hub_count):
    """2,000 lines of any length. Most leave a hub, for any hub or for a junction on a ring."""
    hubs = [f"H{n}" for n in range(hub_count)]
    ring = [f"R{n}" for n in range(rng.choice([0, 100, 600]))]
    ends = list(zip(ring, ring[1:] + ring[:1])) + [(rng.choice(hubs), mark) for mark in ring]
    ends += list(zip(hubs, hubs[1:]))
    ends += [(rng.choice(hubs), rng.choice(hubs)) for _ in range(2000 - len(ends))]
    return [(start, end, rng.randint(50, 150)) for start, end in ends]


def check_drawn_lines(limit):
    """The rows are in any order, and the benchmark is any mark."""
    for seed, hub_count in enumerate([1, 2, 2, 3, 5, 20]):
        rng = random.Random(seed)
        sections = sections_of(draw_lines(rng, hub_count))
        rng.shuffle(sections)
        _, sizes = adjust(sections, [rng.choice(sections)[0]], [], limit)
        assert len(sizes) == len(sections) - len({mark for pair in sections for mark in pair}) + 1
        assert sum(sizes) <= 3 * len(sections)


limit = time_limit()
check_even_lines(limit)
check_busy_lines(limit)
check_drawn_lines(limit)
