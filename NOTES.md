# Notes

## Open questions about the spec
- **Should a header that runs over several lines be held to a stricter rule?** We say no, and count its columns as CSV reads them. If a file has two columns that are ignored, a stray quote in the header's later one can close in a row's earlier one, which makes the header wider than the lines that it took in. The next ordinary row is then refused for its number of cells. But if none follows, the file is read as having no rows, as `note,mark,height_m,"remark` is when its only other line is `up 6",A,100,x`. Allowing a header only one line would rule that out.

## Rules that must always hold
1. Every mark has a height or is in exactly one cut-off group, and never both.
2. A section is used exactly when my condition is true for it. One that it can't decide is listed as undecided, and has no effect on any result.
3. The cut-off groups are the connected parts of the used sections that contain no benchmark.
4. A benchmark never moves.
5. The heights are the least-squares solution, with each section weighted by one over its length. A section's difference plus its residual is the difference of the reported heights.
6. A loop follows used sections back to its start, without repeating one, and its misclosure is the exact sum of their signed differences, in whole tenths of a millimeter.
7. No section or benchmark refers to a mark that doesn't exist. A section runs between the marks that its row names, in that direction, and a benchmark's height belongs to the mark that its row names.
8. A warning never changes which sections are used, or any result.
9. A line that could be a whole row is never read as part of another row. That's a line with at least as many commas, quoted or not, as the header has between its columns.

## Other rules
- A condition is refused if it names something that isn't a tag, or compares different kinds, as `epoch = '2019'` does. So a typo can't leave every section undecided.
- Quoted text that matches no section gets a warning, and isn't refused, since a saved condition may name an instrument that this survey lacks. That covers text that `instrument` or `observer` is compared with by `=` or `!=` (on either side) or by `in`, and the text after `TAG contains`, `TAG starts_with` or `TAG like`.
- A warning is given exactly when the comparison that it shows is true for no section in the file, whether used, excluded or undecided. A blank tag matches nothing. `not` makes no difference, and nor does the rest of the condition.
- A warning has the tag first, says `=` for `!=` and `in`, and shows the text as it was read, between single quotes, with nothing escaped. Warnings come in the condition's order, and the same line only once.
- Each comparison with a blank tag is unknown by itself, so `instrument != 'DL-2'` leaves a section with no instrument undecided. `unknown or true` is true and `unknown and false` is false, but `observer = 'Kim' or observer != 'Kim'` is undecided. So are `observer like '%'` and `observer in ()`.
- A chosen section counts as used even in a cut-off group, where its marks get no height.
- Names and tags are case-sensitive, and spaces around a cell are dropped. A name can't be blank, and neither can hold a control character.
- A quoted cell can have line breaks if its column is ignored. Such a row is strict CSV, with no spaces outside its quotes.
- Text that reads the same is the same, in all four files. Any kind of space counts as a plain one, invisible characters are dropped, and an accent can be typed with its letter or after it. Joiners and variation selectors are kept after a character that isn't ASCII, since some scripts spell with them.
- Quoted text in a condition is refused if it has a control character. With `=`, `!=`, `in` or `like`, it's also refused if it starts or ends with a space, as `'DL-2 '` does.
- A mark, a benchmark or a section's name can't be listed twice. Two marks can have any number of sections, but a section can't start and end at one mark.
- Every row has to be valid, even one that the condition would exclude. The first mistake stops the run, and no report is printed.
- A file needn't end with a line break. So one that's cut short inside its last cell is read as it stands, and `DL-2` could be read as `DL`.
- A difference that's finer than 0.1 mm is refused, and never rounded, so that a misclosure is the sum of the differences in the file.
- A benchmark's height or a difference is within ±100,000 m, though an adjusted height needn't be. A length is above 0 and at most 100,000 km, with at most six decimal places.
- Heights are rounded to 0.01 mm, and residuals are worked out from the rounded heights, so they close every loop exactly.
- Marks and sections are reported in the order of their files, and groups in the order of their first marks. Excluded sections are only counted.
- The loops are one independent set, of which every other loop is a combination. They tend to be small, but needn't be the smallest, and may change if the files' rows are reordered.
- A line between two benchmarks isn't a loop, and gets no misclosure. Its disagreement shows in its residuals.
- A loop is adjusted however badly it closes. If it misses by a million kilometers or more, its heights can be wrong with no warning: by 0.16 mm at 10 million km, and 11 mm at 100 million km.
- Dense meshes, and marks with tens of thousands of sections, needn't be fast, since leveling runs in lines between junctions. Their time grows much faster than their size.
