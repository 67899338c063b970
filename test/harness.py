"""Lays out surveys for the scripts, runs the built program on them, and reads its report."""
import os
import resource
import subprocess
from dataclasses import dataclass


@dataclass
class Report:
    text: str
    seconds: float  # of CPU time

    def summary(self):
        return self.text.partition("\n\n")[0].splitlines()

    def rows(self, title):
        """Returns the words in each row of the table whose title starts this way."""
        [table] = [part for part in self.text.split("\n\n") if part.startswith(title)]
        return [row.split() for row in table.splitlines()[2:]]


def grid_lines(side, sections_per_line):
    """Joins the junctions J0, J1 and so on in a square grid, and returns the marks of each line."""
    ends = [(n, n + 1) for n in range(side * side) if (n + 1) % side]
    ends += [(n, n + side) for n in range(side * (side - 1))]
    return [
        [f"J{a}", *(f"M{a}_{b}_{n}" for n in range(1, sections_per_line)), f"J{b}"] for a, b in ends
    ]


def pairs_along(lines):
    """Takes the marks of each line, and returns each section's two marks."""
    return [pair for line in lines for pair in zip(line, line[1:])]


def marks_of(sections):
    """Returns the sections' marks, in the order that they first come."""
    return list(dict.fromkeys(mark for section in sections for mark in section[:2]))


def adjust(
    marks, benchmarks, sections, condition="true", options=(), former_names=None, limit=None
):
    """Runs the program, for at most `limit` seconds of CPU time, and returns its Report.

    `benchmarks` has each one's height, and `former_names` has a list for each mark. A section is
    its cells from `from` to `observer`, and the sections are named s0, s1 and so on."""
    files = {
        "marks": ["mark", *marks]
        if former_names is None
        else ["mark,former_names", *(f"{m},{'; '.join(former_names[m])}" for m in marks)],
        "benchmarks": ["mark,height_m", *(f"{m},{height}" for m, height in benchmarks.items())],
        "sections": ["section,from,to,difference_m,length_km,epoch,instrument,observer"]
        + [f"s{n},{','.join(map(str, cells))}" for n, cells in enumerate(sections)],
        "condition": [condition],
    }
    command = [os.environ["PROGRAM"], *options]
    for name, lines in files.items():
        with open(name, "w") as file:
            file.write("\n".join(lines) + "\n")
        command += [f"--{name}", name]

    def set_limit():
        if limit is not None:
            resource.setrlimit(resource.RLIMIT_CPU, (limit, limit))

    before = os.times().children_user
    run = subprocess.run(command, stdout=subprocess.PIPE, text=True, preexec_fn=set_limit)
    seconds = os.times().children_user - before
    assert run.returncode == 0, f"status {run.returncode} after {seconds:.0f} s, with limit {limit}"
    return Report(run.stdout, seconds)
