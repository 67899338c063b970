# Filtered Section Adjustment
`adjust` is a command for a survey team that has leveled between marks over many seasons, with different instruments and crews. It works out the marks' heights from just the observations that you trust. You choose those with a saved condition, such as `epoch >= 2019 and instrument != 'DL-2'`, and it runs a weighted least-squares adjustment on them, with the benchmarks held. It also tells you which marks that choice cuts off from every benchmark.

## Running an adjustment
Build the command, and run it on the small survey in [example/](example/):

    stet release -o out/adjust
    out/adjust --marks example/marks.csv --benchmarks example/benchmarks.csv \
      --sections example/sections.csv --condition example/recent.txt

It prints this report:

    Condition: epoch >= 2019 and instrument != 'DL-2'
    Sections: 7 used, 2 excluded, 1 undecided

    Adjusted heights
      mark    height (m)
      BM1      102.31500  held
      BM2      110.04200  held
      Church   105.52568
      Mill     104.44001

    Cut-off groups
      group  mark
          1  Bridge
          1  Quarry
          1  Tower
          2  Well

    Residuals of the used sections
      section  from    to      observed (m)  length (km)  residual (mm)
      s1       BM1     Church        3.2114        1.200          -0.72
      s2       Church  Mill         -1.0852        0.800          -0.47
      s3       BM1     Mill          2.1249        1.500           0.11
      s4       Mill    BM2           5.6031        2.100          -1.11
      s6       Bridge  Quarry        7.9015        1.100           0.30  cut off
      s7       Quarry  Bridge       -7.9021        1.100           0.30  cut off
      s8       Quarry  Tower        12.3307        0.600           0.00  cut off

    Loop misclosures
      loop  misclosure (0.1 mm)  length (km)  route
         1                   13        3.500  Mill [-s3] BM1 [+s1] Church [+s2] Mill
         2                   -6        2.200  Quarry [+s7] Bridge [+s6] Quarry

    Undecided sections
      section  from    to    epoch  instrument  observer
      s10      Church  Well  2020   (blank)     Ortiz

- A **section** is one observed height difference between two marks. Here the condition excluded s5 for its instrument and s9 for its age. It couldn't decide s10, which has no instrument recorded, so s10 is listed as **undecided** and isn't used.
- A **cut-off group** is a set of marks that the used sections join to each other, but to no benchmark, so they get no heights. A mark with no used section is a group by itself, unless it's a benchmark. Used sections inside a group still get residuals and loops.
- A section's **residual** is its adjusted difference minus the observed one. Its weight is one over its length.
- A loop's **misclosure** is the sum of its signed differences, in whole tenths of a millimeter. In the route `Mill [-s3] BM1 [+s1] Church [+s2] Mill`, that's −s3 + s1 + s2.

The exit code is 0 for a report, even one with cut-off groups. It's 1 for a mistake in a file, 2 for a wrong or repeated option or a file that can't be read as UTF-8, and 3 if the report couldn't be written.

## The files
Three of the four files are CSV, with a header. Their columns can be in any order, and other columns are ignored.

| Option | Columns |
|-|-|
| `--marks` | `mark`, and optionally `former_names`. List every mark, including the benchmarks. |
| `--benchmarks` | `mark`, `height_m` |
| `--sections` | `section` (its name), `from`, `to`, `difference_m`, `length_km`, `epoch`, `instrument`, `observer` |

`difference_m` is the height of `to` minus that of `from`. The last three columns are the section's **tags**. `epoch` is a number, such as 2019 or 2019.5, and the other two are text. Leave a tag blank if it wasn't recorded.

If a mark was renamed, list it once, and put its old names in `former_names`, with semicolons between them:

    mark,former_names
    BM1,
    Church,K12; 0417

A benchmark's `mark` or a section's `from` or `to` can then be any of those names, in any epoch, and the report shows only the present one. Two marks can't share a name, so a former name is refused if it's also another mark's former or present name.

## The condition
The `--condition` file holds one condition on `epoch`, `instrument` and `observer`, such as any of these:

    epoch >= 2019 and instrument != 'DL-2'
    observer in ('Kim', 'Lee') or not (instrument starts_with 'DL')
    instrument != null and instrument != 'DL-2'
    true

It can use `=`, `!=`, `<`, `<=`, `>`, `>=` and `in`, and on text `contains`, `starts_with` and `like`, which alone ignore the case of ASCII letters. In a `like` pattern, `%` stands for any text and `_` for any one character. A section is **undecided** if the answer depends on a blank tag. `tag = null` asks whether a tag is blank, so the third line excludes the sections that have no instrument.

Quoted text that matches no section in the file may be mistyped, so it gets a line after `Sections:`, such as `Warning: no section has instrument = 'DL2'`. That covers `instrument` and `observer`, with `=`, `!=`, `in`, `contains`, `starts_with` and `like`. A warning changes no result, and the exit code is still 0.

## Checking against a tolerance
Add `--tolerance K` to ask whether the heights can be trusted. K is in mm per root km, above 0 and at most 1000, with at most two decimal places. It only adds to the report, so a section that's over is still used, and the exit code is still 0. With `--tolerance 4`, the example's summary gains these lines, and its tables gain columns:

    Tolerance: 4.00 mm per root km
    Over tolerance: loops 0, sections 0
    Unchecked: sections 1, heights 0
    Error of 1 km: 0.81 mm (redundancy 2)

- Each loop and used section, even in a cut-off group, gets a misclosure and an allowance of K × √length. Both are in whole tenths of a millimeter, and an allowance is at least 1. The check is `over` if the misclosure's size exceeds the allowance, as shown, and otherwise `ok`.
- A section's misclosure is its observed difference minus the one that an adjustment without it would give. Its allowance is for its own length plus the **equivalent length** between its marks without it. That combines the used sections' lengths as electrical resistances combine, with all benchmarks as one point. So each section of a lone loop, or of a lone line between benchmarks, gets the figures of that whole route, apart from sign.
- `Sections over tolerance` lists them with their tags, the most times over its allowance first, and ties in file order. **A blunder can put its neighbors over too, so the worst is the place to start.** The sections of one line between junctions share their figures, so the blunder could be in any of them.
- A section is `unchecked` if leaving it out would make one more cut-off group, and a height is if leaving out some one section would cut its mark off. A blunder in such a section wouldn't show, however small the height's error looks. Its residual is always 0.00, with a tolerance or without.
- The **redundancy** is the number of used sections whose marks have heights, minus the number of heights that aren't held. The **error of 1 km** is √(Σ(residual² / length) / redundancy) over those sections, before any rounding. A height's error is that × √(equivalent length from its mark to the benchmarks). With redundancy 0 they're `unknown` and `-`, though a benchmark's error is always `0.00`.

## Limits and warnings
### What can mislead you
- **`N/A` isn't a blank tag**, and nor is `-` or `?`. Each is read as a name, so `instrument != 'DL-2'` uses such a section.
- **Text that only looks alike can differ.** In all four files, the hyphens and dashes U+2010, U+2011, U+2012 and U+2013 and the minus sign U+2212 count as a plain hyphen, which is what the report shows. Other look-alikes stay different, such as an em dash or a Cyrillic letter. So does another case, in a name or a tag: `instrument != 'DL-2'` uses a section whose instrument is `dl-2`.
- **A typo in the sections file gets no warning,** and nor does a value in the condition that some section has.
- **A row that's entered twice checks itself.** Under two section names it counts as two observations that agree, so neither is `unchecked`, and the errors look smaller than they are.
- **A loop that isn't listed isn't checked**, and can miss by more than the tolerance even when nothing in the report is over.

### What's refused in a file
- A number can have any exponent, as in `1.2E+00`. But a height's or a difference's value has at most four decimal places, so `1.23456E+00` is refused.
- So that a slip can't turn the column of former names off, the marks file is refused if a column's name isn't `former_names`, but its ASCII letters alone, in any case, spell `formernames` or `formername`. That covers `Former names`, and a quoted name that ends in a line break, even if the right column is there too. Spaces around a name are dropped first. Any other slip, such as `fromer_names`, is still ignored as another column.
- A quoted note in an ignored column can run over several lines. But so that a stray quote can't swallow rows, a row or a header is refused if any line after its first has at least as many commas as the header has between its columns. Every comma on that line counts, quoted or not, so a real note with that many is refused too. The commas between the cells after a note also count, so long notes are best kept in the last column.

### Accuracy
- Heights are rounded to the nearest 0.01 mm. The solver uses floats, so a loop that fails to close by a million kilometers or more can leave the last digits wrong.
- A tolerance's figures are worked out to about 30 digits, and rounded to the nearest from the first 15. That's enough for lengths from 1 m to 100 km. Far outside that range, a very short section's misclosure can be off: by 0.3 mm in a loop of a million sections, with lengths from 1 mm to 100,000 km and differences of 100,000 m.

### Size and speed
- A network of a million marks, in lines between 10,000 junctions, takes about 7 seconds and 1.2 GB. 200,000 sections in 2,000 lines from one mark take about a second. Dense meshes are slower: a full grid of 100,000 marks takes 16 seconds, and 5,000 marks joined at random by 15,000 sections take a minute. So can marks that each have tens of thousands of sections in loops.
- With a tolerance, 200,000 sections in lines between 10,000 junctions take about 2 seconds, and a million take 9 seconds and 1.5 GB. A full grid takes about four times as long as without one.

## What's proved, and what's tested
A rule that's proved holds for every input, and one that's tested holds for the inputs that were tried. No proof covers reading the files, the arithmetic that finds the heights, or printing the report. Those are tested.

These are **proved** of storing a row, once its cells have been read:
- A mark's row adds exactly one mark, however many former names it has. Each of the row's names then stands for that mark, and no other name changes its meaning. Splitting `former_names` at its semicolons is only tested.
- Looking up a mark's name for the report gives its present name.
- A section is stored under its name, with its difference, length and tags, from the mark that `from` names to the one that `to` names. A benchmark's height goes to the mark that it names. That holds for present and former names alike. No other mark or section changes.
- A mark is refused exactly when an earlier mark has one of its names, present or former.
- A benchmark is refused exactly when its mark doesn't exist, or is already a benchmark.
- A section is refused exactly when an earlier section has its name, one of its marks doesn't exist, or it starts and ends at one mark.
- Every former name stands for one mark that exists, and isn't any mark's present name.
- Every stored section has both its ends, and they're two different marks that exist.

These are **proved** of the results, whenever the adjustment finishes:
- Every mark has a height or is in exactly one cut-off group, and never both. It has a height exactly when used sections connect it to a benchmark, and each cut-off group is one whole connected part.
- A section is used, once, exactly when the program evaluates the condition to true for it, and is undecided exactly when that gives no answer. Reading and evaluating the condition are only tested.
- A benchmark keeps its height.
- Where a section's marks have heights, its difference plus its residual is exactly the difference of those heights.
- A section that nothing checks has a residual of exactly 0, in a cut-off group too. Those are the sections that a tolerance calls unchecked.
- Each listed loop follows used sections back to its start, without repeating a section or a mark, and has a section that's in none before it.
- Each listed loop's misclosure is the sum of its sections' signed differences.
- The number of listed loops is the used sections, minus the marks, plus the connected parts. That's as many as can be independent, so any other loop is a combination of them.
- The residuals cancel the misclosure of every loop exactly, in a cut-off group too, and even of a loop that isn't listed.

This is **proved** of the warnings:
- Each comparison that's checked for a warning gets one exactly when the program finds it true for no section. Picking out the comparisons to check is only tested.

These are **proved** of a tolerance, whenever the checking finishes:
- A height is unchecked exactly when leaving out some one used section would cut its mark off.
- A section is unchecked exactly when leaving it out would cut a mark off from the benchmarks, or would split a cut-off group.
- A listed loop or a checked section is over exactly when the size of its misclosure exceeds its allowance, in whole tenths of a millimeter. Working out the allowances and the sections' misclosures is only tested.
- Each section that's over is listed once, with its own figures, and no other is. The list is worst first, by how many times over its allowance each is. The order of ties is only tested.

This is **checked on every run**, and it's proved that no result skips the check:
- The residuals meet the conditions for least squares. At each mark that isn't a benchmark, even a cut-off one, the weighted mean of the signed residuals is within 0.0101 mm of zero. If it isn't, the program stops with exit code 101 and prints no report. The check itself is only tested. It looks at one mark at a time, so it can miss an error that builds up slowly along a line, or that moves marks together which much shorter sections join.

These are **only tested**:
- What a condition means. Drawn conditions, with every operator and with tags that may be blank, are compared with a plain account of true, false and undecided.
- Which comparisons are checked for a warning, and the warnings' words and order. They're compared with a plain account too, on drawn conditions and sections.
- That each height is the least-squares solution, rounded to 0.01 mm. Surveys of up to 12 marks are compared with an exact solver, over the whole range of lengths, heights and differences. There's also a line of 10,000 sections, a spur of 170,000 with loops at its end, and a network of 100,000 marks.
- That the search for each loop finds one, that it's small, and that it's found quickly. On drawn networks the loops are compared with those of a plain search for the fewest sections, and surveys of 200,000 sections with many lines from one mark are timed.
- The figures that a tolerance adds. For surveys of up to 12 marks, over the whole range of lengths, an exact solver adjusts again without each section, and gives the equivalent lengths and the errors. There's also a line and a network of 200,000 sections each.
- That a tolerance changes nothing else in the report. The adjustment is never given it, and drawn files are run with it and without.
- That the whole report is the same whichever of its marks' names a row uses, and the same as with no former names. Drawn files are run each way, with a tolerance and without, and so is the network of 100,000 marks, without one.
- Reading the files, which includes finding every row in them and refusing a quote that takes in a row, and printing the report. Drawn files go through the whole command, and each printed table is compared with plain models. Files that read the same, but have other spaces or hyphens, invisible characters or accents typed another way, or numbers with exponents, have to give the same report.
- That the program finishes without a crash.
