# Reviews

## 2027-01-07, at 6c1fd3c
One bug, which is about speed. I found no wrong figure, no panic and no fault in former names.

### Bug: many lines from one mark take minutes
**Input.** 2,000 closed runs of 100 sections, which all start and end at one benchmark. That's 200,000 sections, of which 4,000 touch the benchmark. This Python writes the four files:

    m, s = ["mark", "BM"], ["section,from,to,difference_m,length_km,epoch,instrument,observer"]
    for run in range(2000):
        path = ["BM", *(f"P{run}_{n}" for n in range(99)), "BM"]
        m += path[1:-1]
        s += [f"s{run}_{n},{path[n]},{path[n + 1]},0.0001,0.1,2020,DL-3,Kim" for n in range(100)]
    for name, lines in dict(m=m, s=s, b=["mark,height_m", "BM,100"], c=["true"]).items():
        open(name, "w").write("\n".join(lines) + "\n")

Run `tmp/main --marks m --benchmarks b --sections s --condition c`.

**The right answer** is a report in seconds. NOTES.md says that "200,000 sections in lines between junctions have to take only seconds". It excuses dense meshes and marks with tens of thousands of sections, and this is neither. A team gets this shape by leveling out from one benchmark again and again, with new turning points each time, though it would take years to reach this size.

**The program** took 140 seconds, with `--tolerance 4` or without. The same runs take 0.7 seconds if each has its own benchmark. These also have 200,000 sections, and were timed with a tolerance:

| Survey | Seconds |
|-|-|
| 100, 500 or 1,000 closed runs from one benchmark | 7, 28 or 55 |
| 2,000 lines between the same two junctions | 95 |
| 500 lines from one junction out to a ring, with a line between each pair of neighbors | 25 |

### For the owner to decide
README.md or NOTES.md allows each of these. I tried them, and each could hurt a user.
1. **A loop that isn't listed can be over tolerance while everything shows `ok`.** Take a ladder of six squares, with every section 1 km. The differences are +0.002 along one rail, −0.002 along the other in the same direction, and 0 on the rungs. With `--tolerance 4` the report says `Over tolerance: loops 0, sections 0`. Yet the way around the outside misses by 24.0 mm, and would be allowed 15.0. So a small error with one sign can pass. Should larger loops be checked too?
2. **A tag that's mistyped in the sections file changes the choice in silence.** If one section has `DL-2`, then `instrument != 'DL-2'` gives no warning, and uses those with `dl-2`, or with `DL‑2` typed with a non-breaking hyphen, which looks the same. Should tags that differ only so get a warning?
3. **A stray quote can still swallow a row that's a cell short.** With two note columns last, `s1,A,B,1,1,2019,DL-2,Kim,a,"b` and then `s2,B,C,1,1,2019,x,y,6"` are read as one section, with exit code 0. A quote in a header can do the same, as NOTES.md shows. Each takes two slips.
4. **A file that's cut short in its last cell is believed.** A benchmark's `102` that was cut to `10` was held at 10 m, and only the residuals showed it. You settled this before.
5. **A sparse network can be as slow as a dense mesh.** 10,000 junctions in a ring, with 5,000 more lines between random pairs and 13 sections to a line, took 383 seconds with a tolerance. I didn't count it as a bug, since lines on the ground don't cross like that, and README.md warns of marks joined at random.

A smaller thing: a difference of `1.2E+00` is refused as not "a number with at most 4 decimal places", though `5E-04` and `--tolerance 1e1` are read.

### What I tried
- 4,000 drawn surveys, against an exact solver written for this review. Every height, residual, cut-off group, undecided section, loop and tolerance figure agreed. Each survey gave the same report with former names drawn at random as with none.
- About 50 marks files with former names: repeats, clashes in either order, quotes, line breaks, odd spaces and accents, and repeated columns.
- About 80 conditions, nesting up to and past the limit, and the edges of numbers, epochs and tolerances.
- Files that were empty, doubled, cut short, not UTF-8, piped or linked, the report as input, and a full disk.
- About 30 large surveys. Grids of lines, ladders, double runs, repeated seasons and 500,000 former names took from 0.1 to 8 seconds. A grid with 300 long lines across it took 15.

## 2027-01-07, a second review, at 55bdd49
I found no new bug. The code hasn't changed since the review above, so its bug is still there: 2,000 closed runs from one benchmark took 120 seconds.

### For the owner to decide
These are in addition to the five above. README.md or NOTES.md allows each, and I saw each with exit code 0 and no warning.
1. **An observation that's entered twice checks itself.** Alone, `s1,A,B,1.5,1,2019,DL-3,Kim` leaves B `unchecked`. Add the same row as `s2`, and both sections are `ok`, nothing is unchecked, and B's error is 0.00 mm. That could happen when field books are merged and renumbered. Should rows that differ only in their names get a warning?
2. **A slip in the `former_names` header turns the column off.** It's ignored if it's headed `Former_names` or `former names`, or if its quoted name ends in a line break, as a spreadsheet's cell can. A row that uses an old name is then usually refused. But if `K12` is still listed beside `Church,K12`, which the right header refuses, one mark is adjusted as two: I got 101.00 m and 101.05 m. Should a header that nearly matches be refused?
3. **An epoch is any number, and not a year.** `epoch != 2019` uses a section of 2019.5, and `epoch <= 2019` excludes it. `epoch >= 2019` uses one dated `20160315`, and excludes one dated `21`. Should an epoch that can't be a year get a warning?
4. **Only an empty tag counts as not recorded.** `instrument != 'DL-2'` uses a section whose instrument is `N/A`, `-`, `?` or the report's own `(blank)`, where an empty cell would leave it undecided.
5. **Case is ignored only in ASCII letters.** `not observer contains 'müller'` excludes `Müller` and uses `MÜLLER`.

A smaller thing: a section that's in no loop can show a residual of ±0.01 mm, where least squares gives 0. Hold A at 947.5958, and level to B twice, with 1.8504 over 1 km and 1.8505 over 3 km. B is then exactly halfway between two hundredths of a millimeter. A spur on from B, with 5.9587 over 0.909 km, 9.8171 over 1.642 km and −3.1035 over 1.816 km, shows 0.01, −0.01 and 0.00, since its marks don't all round the same way.

### What I tried
- 40 networks of 60 to 140 marks, with blunders and lengths from 1 m to 100 km, against a 60-digit solver written for this review. Every height, height's error, and section's misclosure and allowance agreed.
- 390 surveys built to give a misclosure or an allowance of an exact half, with up to 3,000 sections to a line and heights up to 8,000 m. The sections of a line, and a lone loop and its sections, always rounded the same way.
- 1,500 networks of up to 300 marks, at the limits of lengths, heights and differences. None crashed or failed the check on least squares.
- 2,343 slips of one character in a sections file with quotes, CRLF and a note of two lines. Each deleted a character, or put in a quote, comma, space, CR or LF. The file was always refused, or read with all its rows.
- About 200 odd numbers, epochs, tags, headers and conditions, including line breaks in a column's name, escapes, `null` and precedence.
- Odd options, a path that isn't UTF-8, input and output pipes that stall for 75 seconds, a pipe that doesn't block, and a closed output.
- About 30 large surveys, most with 200,000 sections and a tolerance: shuffled rows, side shots, runs out and back, a doubled ring, every mark a benchmark, 16,384 columns, an unclosed quote and lists of 1,000 values. Most took under 7 seconds. The slowest were a list of 1,000 epochs (10), 500 seasons around a ring of 40 marks (16), a million shuffled sections (21), and 50,000 junctions with two sections to a line (26).
