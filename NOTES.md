# Notes

## Open questions about the spec
- **Should a huge standard error have a relative tolerance?** The spec only sets a tolerance for
  heights. Rule 1 also holds standard errors to 0.001 mm. But if sigma is estimated and the weights
  go beyond 1e-6 to 1e6, one can be too large for a 64-bit float to hold to that, and it's then only
  good to a millionth of itself. The alternative is to refuse such weights.
- **Is a division wrong if an observation crosses from one block to another?** The spec has the
  surveyor supply blocks, but not junctions. So it's accepted, and one end of that observation
  becomes a junction.
- **Is a mark that's listed but never observed "a part that no benchmark reaches"?** It's taken not
  to be, so that an office can use its whole list of benchmarks or coordinates. The report names
  each such mark, and leaves it out.
- **Should names that only look alike be one mark?** Names are compared exactly, but for the spaces
  around them. So an ü typed as one character and as two, or a name with an invisible character in
  it, makes two marks that print alike. `--blocks` and `--grid` refuse the one that isn't listed,
  but an undivided run doesn't. The alternative is to merge such names, or to refuse them.
- **Should a division that leaves a block thousands of junctions be refused?** It's followed, though
  that block's reduced equations are dense. With 2,000 junctions that takes 8 to 22 s, where the
  undivided network takes under a second, and twice as many take eight times as long. The
  alternative is a limit, or a warning.
- **What's an outlier, and what scales the standard errors?** The spec doesn't say. The standard
  error of unit weight is estimated from the residuals unless the surveyor gives it, and each
  residual is tested at a significance of 0.1%.

## Rules that must always hold
1. My heights are those of a single undivided adjustment, to within 0.001 mm, however the marks are
   divided and whatever order the blocks finish in. So are my standard errors and residuals.
2. Every mark is interior to exactly one block, or is a junction.
3. Every observation joins marks of one block, or junction marks only, and counts exactly once.
4. The junction system holds all of each finished block's contribution, and none of any other's.
5. If no benchmark reaches a part of my network, I get no heights, and I'm told that part's marks.
   A network that benchmarks do reach is never refused for that.
6. A benchmark keeps the height that I gave it.

## Other rules that a user would notice
- The network's marks are those that the observations name. They're reported in the order of their
  first mention.
- A name's case matters, and spaces around it don't. A column's name may be in any case.
- In a list of marks, a name with a comma or a quote in it is quoted, as in CSV.
- No number may be beyond 1e12, and a length, a weight or `--sigma` has to be at least 1e-12, so
  that the arithmetic can't overflow.
- These are refused: an observation from a mark to itself, one with both a length and a weight, a
  file with no observations, and a benchmark or a coordinate that's listed twice.
- An observation between two benchmarks changes no height. It's tested, and adds a degree of freedom.
- With no redundant observation and no `--sigma`, sigma is taken as 1 mm, and the report says so.
- Without `--sigma`, it takes two degrees of freedom to test for outliers.
- An observation that's within a nanometer of what the rest of the network says gets a residual of
  0, since that's rounding. The nanometer grows for heights over 10 km.
- The grid just covers the observed marks other than benchmarks. Its block r1c1 has the least x and
  y, and a cell with no marks isn't a block.
- A block whose marks all become junctions is still reported, with no interior marks.
- About one printed number in a million can differ in its last digit between divisions or runs.
