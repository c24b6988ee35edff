# Reviews

## 2027-01-07, of c1cdf9d

One small bug, in the Blocks table. I found no panic, and no height that the rules say is wrong.

### What I tried
- 6,000 random networks against my own model in exact fractions, with weights from 1e-6 to 1e6, many
  ties, repeated runs and moved benchmarks, in mixes of all the options. Every height, error,
  residual, verdict, rejection, suspect and doubtful mark agreed.
- 2,800 more with weights from 1e-12 to 1e12. Heights agreed wherever the same lines were kept. In
  114, a rejection, a standardized residual or an error's last digits differed. That takes lengths
  or a sigma that no survey has, and NOTES.md allows for most of it, so I didn't pursue it.
- Chains, rings, stars and ladders of 200,000 marks, 200,000 unreached marks or parts, and a mesh of
  96,000 observations in a dozen divisions. Each took about 3 s or less, but for one block to each
  row of the mesh, which took 19 s.
- Odd numbers, names and LINES; a byte-order mark, CR LF, blank rows and cells of several lines;
  pipes, links, a full or closed output, a report as input, and files cut short or given twice.

### Bugs
1. **A block is left out of the report if all of its marks are shared with other blocks.** Adjust
   the example's observations and benchmarks with this as `--blocks`:

       mark,block
       Mill,west
       Church,west
       Depot,west
       Bridge,west
       Ford,west
       Bridge,river
       Ford,river
       School,east
       Tower,east

   Blocks should have a row for `river`, with 0 interior marks. README.md says that a mark in two
   blocks is a junction, and NOTES.md that "a block whose marks all become junctions is still
   reported". The program lists just `west` and `east`, and the report never names `river`. The
   heights are right. Without the rows `Bridge,west` and `Ford,west`, the same two marks become
   junctions, and `river` is listed.

### For the owner to decide
Each of these follows the rules as written, but could hurt a user. The worst is first.

1. **Ditto marks in an ignored column lose observations, with no warning.** Give the example a
   `note` column, with a lone `"` on lines 12 and 13. As CSV, that's one note of two lines, so line
   13 is in no table, and the run exits with 0. A spreadsheet would quote them safely, but a typed
   file wouldn't. Should a cell of several lines be refused, or mentioned?
2. **A moved benchmark can leave every height wrong, and only the good benchmark doubtful.** In the
   example, mend line 13 to 24.6007, raise Harbor to 3.5120, and give `--sigma 1 --reject 0`.
   Summit's two lines go, Summit alone is DOUBTFUL, and all seven heights are 100 mm high. The data
   can't say which of two benchmarks moved. README.md warns of a loop, but here it's the whole
   network. Should the report say when rejecting leaves the heights on one benchmark?
3. **A long `--reject-lines` takes minutes.** In 865,000 observations leveled forward and back,
   listing 500 back runs takes 134 s, and deleting them 3 s. In 96,000, listing 1,000 takes 23 s,
   against 0.3 s. README.md gives the rate, and the ticket's lists are short, so I haven't called it
   a bug. It is one if a crew's whole job may be listed.
4. **Without `--sigma`, `--reject 0` can reject good work and report errors of 0.** Take two loops
   of three 1 km lines from one benchmark, where one closes exactly and the other by 1 mm. A line
   of the second goes, two marks are DOUBTFUL, and every standard error is 0.00 mm. README.md
   advises 0 for a small network, and only says that `--sigma` is better for one.
5. **Rows that are pasted twice count as new leveling.** With line 13 mended and each row twice,
   Mill's error at `--sigma 1` falls from 0.98 to 0.69 mm, with no warning.
6. **The gaps that README.md names are real,** and none gives a flag, at `--sigma 1 --reject 0`:
   - With two of a mark's three lines 50 mm off, the good one goes, and the mark is 50 mm off.
   - Of a forward and back pair 10 mm apart, in a loop with 12 km of other lines, the one that goes
     is whichever the loop's own error is against. Nothing is a suspect.
   - A spur with the same blunder in both runs keeps it.
   - Two spellings of Mühle that print alike open a loop, which hides a misclosure of 500 mm.
7. **The open question in NOTES.md stands.** On the example, `--reject-lines 3,5,8` is refused for
   cutting off Depot, so there's no report of the other marks either.
