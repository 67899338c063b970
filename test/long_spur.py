#!/usr/bin/env python3
"""Checks the heights of small loops that hang from the far end of a very long, very high spur."""
import random
from fractions import Fraction

from harness import adjust

SPUR, LOOPS = 170_000, 10_000

# Each section is (from, to, tenths of a millimeter, meters), and heights are in the same tenths.
# M0 is exactly halfway between two hundredths of a millimeter, and so is the rest of the spur.
rng = random.Random(1)
exact = {"A": 900_000_000, "M0": 900_000_000 + Fraction(1, 4)}
sections = [("A", "M0", 0, 1000), ("A", "M0", 1, 3000)]
for n in range(SPUR):
    sections.append((f"M{n}", f"M{n + 1}", 3, 1300))
    exact[f"M{n + 1}"] = exact[f"M{n}"] + 3

for n in range(LOOPS):
    start, near, far = f"M{SPUR - n}", f"X{n}", f"Y{n}"
    rise, tenths, meters = rng.randrange(10**6), rng.randrange(10**4), rng.randrange(100, 9000)
    sections += [(start, near, rise, 1000), (near, far, 0, 1000), (near, far, tenths, meters)]
    exact[near] = exact[start] + rise
    exact[far] = exact[near] + Fraction(1000 * tenths, 1000 + meters)

rows = [(a, b, f"{d}e-4", f"{m}e-3", "", "", "") for a, b, d, m in sections]
report = adjust(exact, {"A": 90_000}, rows)
heights, used = map(report.rows, ["Adjusted", "Residuals"])
assert [row[0] for row in heights] == list(exact)
assert all(abs(Fraction(row[1]) * 10_000 - exact[row[0]]) <= Fraction(1, 20) for row in heights)
assert [row[5] for row in used if row[1][0] == "M"] == ["0.00"] * (SPUR + LOOPS)
