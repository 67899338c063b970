# Notes

## Open questions about the spec
None.

## Rules that must always hold
1. Every mark has a height or is in exactly one cut-off group, and never both. The cut-off groups are the connected parts of the used sections that contain no benchmark.
2. A section is used exactly when my condition is true for it. One that it can't decide is listed as undecided, and has no effect on any result.
3. The heights are the least-squares solution, with each section weighted by one over its length, and a benchmark never moves. A section's difference plus its residual is the difference of the reported heights.
4. A loop follows used sections back to its start, without repeating one, and its misclosure is the exact sum of their signed differences, in whole tenths of a millimeter.
5. No section or benchmark refers to a mark that doesn't exist. A section runs between the marks that its row names, in that direction, and a benchmark's height belongs to the mark that its row names.
6. A name, present or former, stands for at most one mark. The report shows only present names, and is the same whichever of its mark's names a row uses, so a former name never adds a mark to it.
7. Which of the six hyphens I type (the plain one, U+2010 to U+2013, or U+2212) never changes the report. Nor does whether I write a number with an exponent, though the `Condition:` line shows a number as it was typed.
8. A line that could be a whole row is never read as part of another row. That's a line with at least as many commas, quoted or not, as the header has between its columns.
9. Neither a warning nor a tolerance ever changes which sections are used, or any height, residual, loop or cut-off group.
10. With a tolerance, a height is marked `unchecked` exactly when leaving out some one used section would cut its mark off.
11. A loop or section is over exactly when the size of its misclosure exceeds its allowance, as shown, and each such section is listed once.
12. A section that nothing checks is never corrected. Any section that a tolerance would call `unchecked` has a residual of exactly 0.00, with a tolerance or without, and in a cut-off group too.

## Other rules
These are the ones that neither SPEC.md nor README.md gives.

### The condition
- A condition is refused if it names something that isn't a tag, or compares different kinds, as `epoch = '2019'` does. So a typo can't leave every section undecided.
- Quoted text is refused if it has a control character. With `=`, `!=`, `in` or `like`, it's also refused if it starts or ends with a space, as `'DL-2 '` does.
- Each comparison with a blank tag is unknown by itself. `unknown or true` is true and `unknown and false` is false, but `observer = 'Kim' or observer != 'Kim'` is undecided. So are `observer like '%'` and `observer in ()`.
- A warning is given exactly when the comparison that it shows is true for no section in the file, whether used, excluded or undecided. The text can be on either side of `=` or `!=`, but has to follow the tag otherwise. A blank tag matches nothing. `not` makes no difference, and nor does the rest of the condition.
- A warning has the tag first, says `=` for `!=` and `in`, and shows the text as it was read, between single quotes, with nothing escaped. Warnings come in the condition's order, and the same line only once.

### The files
- Every row has to be valid, even one that the condition would exclude. The first mistake stops the run, and no report is printed.
- Spaces around a cell are dropped, but a row that runs over several lines is strict CSV, with no spaces outside its quotes.
- A header can run over several lines too, and its columns are counted as CSV reads them. So a stray quote in it can close in a later line that has fewer commas, and if no row follows, the file is read as having none. `note,mark,height_m,"remark` is, when its only other line is `up 6",A,100,x`.
- A file needn't end with a line break. So one that's cut short inside its last cell is read as it stands, and `DL-2` could be read as `DL`.
- Text that reads the same is the same, in all four files. Any kind of space counts as a plain one, invisible characters are dropped, and an accent can be typed with its letter or after it. Joiners and variation selectors are kept after a character that isn't ASCII, since some scripts spell with them.
- A name can't be blank, and neither a name nor a tag can hold a control character.
- A column that's read, a mark, a benchmark or a section's name can't be listed twice. Two marks can have any number of sections, but a section can't start and end at one mark.
- Spaces and tabs around each former name are dropped, and empty ones are skipped. Otherwise each is read as any name is, so a line break in the cell is refused. A name that's given twice for one mark counts once, even if it's that mark's present name.
- A name that's given to two marks is refused even if no row uses it. The message has the name, and the line of the later mark.
- A row that uses a former name is treated as though it gave the present one, in a message too. So a benchmark can't be listed under two of its names, and a section can't join them. A section's name or a tag is never a former name.
- A benchmark's height or a difference is within ±100,000 m, though an adjusted height needn't be. A length is above 0 and at most 100,000 km, with at most six decimal places.
- An exponent is `e` or `E`, an optional sign, and any number of digits. The limits on a number are on its value, and it's never rounded to meet them. `--tolerance` is read the same way, so `2.500` is 2.50, but with a plain hyphen and at most three digits of exponent.

### The report
- Marks and sections are reported in the order of their files, and groups in the order of their first marks. Excluded sections are only counted.
- Residuals are worked out from the rounded heights. A height or a tolerance's figure that's at an exact half may go either way. But both ends of an unchecked section go the same way, and so do a lone loop and its sections.
- The loops tend to be small, but needn't be the smallest, and may change if the files' rows are reordered.
- A line between two benchmarks isn't a loop, and isn't listed as one. Its disagreement shows in its residuals, and with a tolerance, in its sections' misclosures.
- A loop is adjusted however badly it closes, with no warning. Its heights can be wrong by 0.16 mm if it misses by 10 million km, and by 11 mm at 100 million km.
- The sections that are over are ranked by the misclosure and the allowance that are shown, and not by the unrounded ones.

### Speed
- 200,000 sections in lines between junctions have to take only seconds, and under ten if up to 2,000 lines meet at one mark, with a tolerance or without. Dense meshes, and marks with tens of thousands of sections, needn't be fast, since leveling runs in lines.
