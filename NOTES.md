# Notes

## Open questions about the spec
None.

## Rules that must always hold
1. Every mark has a height or is in exactly one cut-off group, and never both.
2. A section is used exactly when my condition is true for it. One that it can't decide is listed as undecided, and has no effect on any result.
3. The cut-off groups are the connected parts of the used sections that contain no benchmark.
4. A benchmark never moves.
5. The heights are the least-squares solution, with each section weighted by one over its length. A section's difference plus its residual is the difference of the reported heights.
6. A loop follows used sections back to its start, without repeating one, and its misclosure is the exact sum of their signed differences, in whole tenths of a millimeter.
7. No section or benchmark refers to a mark that doesn't exist. A section runs between the marks that its row names, in that direction, and a benchmark's height belongs to the mark that its row names.
8. A warning never changes which sections are used, or any result.
9. A line that could be a whole row is never read as part of another row. That's a line with at least as many commas, quoted or not, as the header has between its columns.
10. With a tolerance, a height is marked `unchecked` exactly when leaving out some one used section would cut its mark off.
11. A loop or section is over exactly when the size of its misclosure exceeds its allowance, as shown, and each such section is listed once.
12. A tolerance never changes which sections are used, or any height, residual, loop or cut-off group.
13. A name, present or former, stands for at most one mark. The report is the same whichever of its mark's names a row uses.
14. A former name never adds a mark to the report, which shows only present names.
15. A survey with no former names gets the same report, with or without the column for them.
16. Which of the six hyphens I type (the plain one, U+2010 to U+2013, or U+2212) never changes the report. Nor does whether I write a number with an exponent.
17. A section that nothing checks is never corrected. Any section that a tolerance would call `unchecked` has a residual of exactly 0.00, with a tolerance or without, and in a cut-off group too.

## Other rules
- A condition is refused if it names something that isn't a tag, or compares different kinds, as `epoch = '2019'` does. So a typo can't leave every section undecided.
- Quoted text that matches no section gets a warning, and isn't refused, since a saved condition may name an instrument that this survey lacks. That covers text that `instrument` or `observer` is compared with by `=` or `!=` (on either side) or by `in`, and the text after `TAG contains`, `TAG starts_with` or `TAG like`.
- A warning is given exactly when the comparison that it shows is true for no section in the file, whether used, excluded or undecided. A blank tag matches nothing. `not` makes no difference, and nor does the rest of the condition.
- A warning has the tag first, says `=` for `!=` and `in`, and shows the text as it was read, between single quotes, with nothing escaped. Warnings come in the condition's order, and the same line only once.
- Each comparison with a blank tag is unknown by itself, so `instrument != 'DL-2'` leaves a section with no instrument undecided. `unknown or true` is true and `unknown and false` is false, but `observer = 'Kim' or observer != 'Kim'` is undecided. So are `observer like '%'` and `observer in ()`.
- A chosen section counts as used even in a cut-off group, where its marks get no height.
- Names and tags are case-sensitive, and spaces around a cell are dropped. A name can't be blank, and neither can hold a control character.
- A quoted cell can have line breaks if its column is ignored. Such a row is strict CSV, with no spaces outside its quotes.
- A header can run over several lines too, and its columns are counted as CSV reads them. So a stray quote in it can close in a later line that has fewer commas, and if no row follows, the file is read as having none. `note,mark,height_m,"remark` is, when its only other line is `up 6",A,100,x`.
- Text that reads the same is the same, in all four files. Any kind of space counts as a plain one, as each of those hyphens does, invisible characters are dropped, and an accent can be typed with its letter or after it. Joiners and variation selectors are kept after a character that isn't ASCII, since some scripts spell with them.
- Quoted text in a condition is refused if it has a control character. With `=`, `!=`, `in` or `like`, it's also refused if it starts or ends with a space, as `'DL-2 '` does.
- A mark, a benchmark or a section's name can't be listed twice. Two marks can have any number of sections, but a section can't start and end at one mark.
- The marks file may have one `former_names` column, with names between semicolons. Spaces and tabs around each are dropped, and empty ones are skipped. Otherwise each is read as any name is, so a line break in the cell is refused.
- A name that's given twice for one mark counts once, even if it's that mark's present name.
- A name that's given to two marks is a mistake in the marks file, even if no row uses it, and even if it's the present name of one of them. The message has the name, and the line of the later mark.
- A benchmark's `mark` or a section's `from` or `to` can be a former name, in any epoch. The row is treated as though it gave the present name, in a message too. So a benchmark can't be listed under two of its names, and a section can't join them. A section's name or a tag is never a former name.
- Every row has to be valid, even one that the condition would exclude. The first mistake stops the run, and no report is printed.
- A file needn't end with a line break. So one that's cut short inside its last cell is read as it stands, and `DL-2` could be read as `DL`.
- A difference that's finer than 0.1 mm is refused, and never rounded, so that a misclosure is the sum of the differences in the file.
- An exponent is `e` or `E`, an optional sign, and any number of digits. The limits on a number are on its value. The `Condition:` line shows a number in the condition as it was written.
- A benchmark's height or a difference is within ±100,000 m, though an adjusted height needn't be. A length is above 0 and at most 100,000 km, with at most six decimal places.
- Heights are rounded to the nearest 0.01 mm, and residuals are worked out from the rounded heights, so they close every loop exactly. An exact half may go either way, but both ends of an unchecked section go the same way.
- Marks and sections are reported in the order of their files, and groups in the order of their first marks. Excluded sections are only counted.
- The loops are one independent set, of which every other loop is a combination. They tend to be small, but needn't be the smallest, and may change if the files' rows are reordered.
- A line between two benchmarks isn't a loop, and isn't listed as one. Its disagreement shows in its residuals, and with a tolerance, in its sections' misclosures.
- A loop is adjusted however badly it closes. If it misses by a million kilometers or more, its heights can be wrong with no warning: by 0.16 mm at 10 million km, and 11 mm at 100 million km.
- A tolerance K is above 0 and at most 1000 mm per root km, with at most two decimal places. It's read as the files' numbers are, so `2.500` is 2.50, but with a plain hyphen and at most three digits of exponent. An allowance is K × √length, in whole tenths of a millimeter, and at least 1.
- A section's misclosure is its observed difference minus the one that an adjustment without it would give. Its allowance is for its own length plus the equivalent length between its marks without it, with all benchmarks as one point.
- A section is `unchecked` if leaving it out would make one more cut-off group. Loops and sections in cut-off groups are checked, but don't count toward the error of 1 km.
- The sections that are over are listed worst first, by the size of the misclosure shown divided by the allowance shown, with ties in file order. They're still used, and the exit code is still 0.
- The errors of 1 km and of the heights come from the residuals before any rounding, and are unknown if the redundancy is 0. A benchmark's is always 0.
- Each figure that a tolerance adds is rounded to the nearest, either way at an exact half, though a lone loop and its sections all go the same way. They have to be right for lengths from 1 m to 100 km, and 200,000 sections in lines between junctions have to take only seconds.
- 200,000 sections in up to 2,000 lines that meet at one mark have to take under ten seconds, with a tolerance or without.
- Dense meshes, and marks with tens of thousands of sections, needn't be fast, since leveling runs in lines between junctions. Their time grows much faster than their size.
