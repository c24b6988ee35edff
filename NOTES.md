# Notes

## Open questions about the spec
None.

## Rules that must always hold
1. My heights are those of a single undivided adjustment, to within 0.001 mm, however the marks are
   divided and whatever order the blocks finish in. So are my standard errors and residuals. If
   lines are rejected, that's the adjustment of the kept ones. Where sigma is estimated and weights
   go beyond 1e-6 to 1e6, a standard error need only be good to a millionth of itself.
2. Every mark is interior to exactly one block, or is a junction.
3. Every observation joins marks of one block, or junction marks only, and counts exactly once unless
   it's rejected.
4. The junction system holds all of each finished block's contribution, and none of any other's.
5. If no benchmark reaches a part of my network, I get no heights, and I'm told that part's marks.
   A network that benchmarks do reach is never refused for that.
6. A benchmark keeps the height that I gave it, even if it's doubtful.
7. With weights from 1e-6 to 1e6, the same observations are rejected however the marks are divided
   and whatever order the blocks finish in.
8. Rejecting never cuts a mark off from the benchmarks.
9. Exactly these marks are called doubtful. One that isn't a benchmark is doubtful if every route
   from it to a benchmark uses a rejected observation or a suspect. A benchmark is doubtful if all
   its observations are rejected or suspects, unless it's the network's only benchmark. A
   rejection's suspects are exactly the kept observations that it turned into the only route from
   some mark to the benchmarks, and every observation of each section that it turned into one,
   however the marks are divided. A section is all the kept observations between the same two
   marks, in either direction, anywhere in the file.
10. If I get a report, every line of my observations after the header, unless it's empty, is in it
    exactly once, as kept or as rejected. A rejected one has no part in any final height.
11. A line that's reported as `listed` is one that I listed, and has no part in any height.
12. Every block that I give an observed mark is reported exactly once.

## Other rules that a user would notice
- The network's marks are those that the observations name. They're reported in the order of their
  first mention. A mark that's listed but never observed isn't refused. The report names it, and
  leaves it out.
- Names are compared exactly, but for the spaces around them, so names that only look alike are
  separate marks. A column's name may be in any case.
- A line with nothing but commas and blank cells is empty, and is skipped.
- A line break in a cell is an LF or a CR. A ditto mark with no quote after it in the file is
  refused at its line too, as a quote that isn't closed.
- In a list of marks, a name with a comma or a quote in it is quoted, as in CSV.
- No number may be beyond 1e12, and a length, a weight or `--sigma` has to be at least 1e-12, so
  that the arithmetic can't overflow.
- These are refused: an observation from a mark to itself, one with both a length and a weight, a
  file with no observations, and a benchmark or a coordinate that's listed twice.
- An observation between two benchmarks changes no height. It's tested, and adds a degree of freedom.
- Sigma is estimated from the residuals unless it's given, and each residual is tested at a
  significance of 0.1%.
- With no redundant observation and no `--sigma`, sigma is taken as 1 mm, and the report says so.
- Without `--sigma`, it takes two degrees of freedom to test for outliers.
- An observation that's within a nanometer of what the rest of the network says gets a residual of
  0, since that's rounding. The nanometer grows for heights over 10 km.
- An observation may cross from one block to another, and one of its ends becomes a junction.
- The grid just covers the observed marks other than benchmarks. Its block r1c1 has the least x and
  y, and a cell with no marks isn't a block.
- About one printed number in a million can differ in its last digit between divisions or runs.
- `--reject` takes the largest OUTLIER whose standardized residual is beyond the limit, in size.
  Those within one part in a million of it tie with it, and the earliest line goes. An estimated
  sigma and its test are worked out afresh each time, and a rejected observation never comes back.
- A standardized residual that's within one part in a billion of that limit isn't beyond it.
- The summary's worst outlier has ties as for `--reject`. A close call isn't settled for it, so
  where rounding decides, it can differ between divisions, or from the line that `--reject` takes.
- The progress messages name each rejected line. Each that `--reject` finds takes about as long as
  one adjustment. Nothing is adjusted until all the listed lines have gone.
- A number in `--reject-lines` is digits alone, with no sign or space, and may be of any size. Zeros
  in front are ignored, so `7,07` has a number twice. A second `--reject-lines` adds to the first.
- Every listed number with no observation on its line is named, before any line is rejected.
- A list that would cut marks off is refused at the first line that does, once those before it have
  gone.
- If rounding could change what's rejected next, that's settled by adjusting undivided. The progress
  messages say so, and that rejection takes a few times as long.
- With `--reject` or `--reject-lines`, the report is of the kept observations, counts included. Line
  numbers, blocks, marks, their order and their roles are as without them, even for a benchmark with
  none kept.
- A benchmark that's listed but never observed doesn't count as a second one in rule 9.
