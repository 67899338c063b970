# Notes

## Open questions about the spec
- **What can't a condition decide?** We take a blank tag to be unknown. So `instrument != 'DL-2'` leaves a section with no instrument undecided, and doesn't use it.
- **Is a chosen section in a cut-off group "used"?** We say yes, since the condition is true for it. It gets a residual and can be in a loop, as neither needs a benchmark. Its marks get no height.
- **What about a difference that's finer than 0.1 mm?** It's refused. If we rounded it, a misclosure wouldn't be the sum of the differences in the file.
- **Which weights?** One over the section's length, as is usual in leveling.
- **Is a line between two benchmarks a loop?** We say no: a loop ends at the mark where it began. Such a line's disagreement shows in its residuals.

## Rules that must always hold
1. Every mark has a height or is in exactly one cut-off group, and never both.
2. A section is used exactly when my condition is true for it. One that it can't decide is listed as undecided, and has no effect on any result.
3. The cut-off groups are the connected parts of the used sections that contain no benchmark.
4. A benchmark never moves.
5. The heights are the weighted least-squares solution, and a section's difference plus its residual is the difference of the reported heights.
6. A loop follows used sections back to its start, and its misclosure is the exact sum of their signed differences, in whole tenths of a millimeter.
7. No section or benchmark refers to a mark that doesn't exist.
