# Notes

## Open questions about the spec
None.

## Rules that must always hold
1. My heights are those of a single undivided adjustment, to within 0.001 mm, however the marks are
   divided and whatever order the blocks finish in. So are my standard errors and residuals. Where
   sigma is estimated and weights go beyond 1e-6 to 1e6, a standard error need only be good to a
   millionth of itself.
2. Every mark is interior to exactly one block, or is a junction.
3. Every observation joins marks of one block, or junction marks only.
4. The junction system holds all of each finished block's contribution, and none of any other's.
5. If no benchmark reaches a part of my network, I get no heights, and I'm told that part's marks.
   A network that benchmarks do reach is never refused for that.
6. A benchmark keeps the height that I gave it, even if it's doubtful.
7. With weights from 1e-6 to 1e6, the same observations are rejected however the marks are divided
   and whatever order the blocks finish in.
8. Rejecting never cuts a mark off from the benchmarks.
9. Exactly these marks are called doubtful. One that isn't a benchmark is doubtful if every route
   from it to a benchmark uses a rejected observation or a suspect. A benchmark is doubtful if all
   its observations are rejected or suspects, unless it's the network's only benchmark. A
   rejection's suspects are exactly the kept observations that it turned into the only route from
   some mark to the benchmarks, and every observation of each section that it turned into one,
   however the marks are divided. A section is all the kept observations between the same two
   marks, in either direction, anywhere in the file.
10. If I get a report, every line of my observations after the header, unless it's empty, is in it
    exactly once, as kept or as rejected. The final adjustment counts each kept line exactly once,
    and no rejected one. A line that's reported as `listed` is one that I listed, and no adjustment
    counts it.
11. Every block that I give an observed mark is reported exactly once.

## Other rules that a user would notice
### The files
- The network's marks are those that the observations name. They're reported in the order of their
  first mention. A mark or a benchmark that's listed but never observed isn't refused. The report
  names it and leaves it out, so it doesn't count as a second benchmark in rule 9.
- A column's name may be in any case.
- A line with nothing but commas and blank cells is empty, and is skipped.
- A line break in a cell is an LF or a CR. A ditto mark with no quote after it in the file is
  refused at its line too, as a quote that isn't closed.
- No number may be beyond 1e12, and a length, a weight or `--sigma` has to be at least 1e-12, so
  that the arithmetic can't overflow.
- These are refused: an observation from a mark to itself, one with both a length and a weight, a
  file with no observations, and a benchmark or a coordinate that's listed twice.
- The grid just covers the observed marks other than benchmarks. Its block r1c1 has the least x and
  y, and a cell with no marks isn't a block.

### The results
- An observation between two benchmarks changes no height. It's tested, and adds a degree of freedom.
- Without `--sigma`, it takes two degrees of freedom to test for outliers. With none, sigma is taken
  as 1 mm, and the report says so.
- An observation that's within a nanometer of what the rest of the network says gets a residual of
  0, since that's rounding. The nanometer grows for heights over 10 km.
- About one printed number in a million can differ in its last digit between divisions or runs.
- In a list of marks, a name with a comma or a quote in it is quoted, as in CSV.

### Outliers and rejecting
- An outlier that's within one part in a million of the largest ties with it, both for `--reject`
  and for the summary's worst.
- A standardized residual that's within one part in a billion of `--reject`'s limit isn't beyond it.
- A close call isn't settled for the summary's worst, so where rounding decides, it can differ
  between divisions, or from the line that `--reject` takes.
- An estimated sigma and its test are worked out afresh after each rejection, and a rejected
  observation never comes back.
- A suspect stays listed under each rejection that made it one, even if it's rejected later.
- A mark's lines to two different benchmarks are two sections. A section that was already an only
  route, such as a spur, isn't turned into one again, but its last line is a suspect if the others go.
- The progress messages name each rejected line, and say when a close call is settled.
- A number in `--reject-lines` is digits alone, with no sign or space, and may be of any size. Zeros
  in front are ignored, so `7,07` has a number twice.
- Every listed number with no observation on its line is named, before any line is rejected. A list
  that would cut marks off is refused at the first line that does, once those before it have gone.
- The report's counts leave out the rejected lines. Rejecting changes no line number or block, and
  no mark's place or role, even for a benchmark with no kept observation.
