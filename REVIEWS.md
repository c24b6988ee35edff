# Reviews

## 2027-01-07, of c1cdf9d

One small bug, in the Blocks table. I found no panic, and no height that the rules say is wrong.

### What I tried
- 6,000 random networks against my own model in exact fractions, with weights from 1e-6 to 1e6, many
  ties, repeated runs and moved benchmarks, in mixes of all the options. Every height, error,
  residual, verdict, rejection, suspect and doubtful mark agreed.
- 2,800 more with weights from 1e-12 to 1e12. Heights agreed wherever the same lines were kept. In
  114, a rejection, a standardized residual or an error's last digits differed. That takes lengths
  or a sigma that no survey has, and NOTES.md allows for most of it, so I didn't pursue it.
- Chains, rings, stars and ladders of 200,000 marks, 200,000 unreached marks or parts, and a mesh of
  96,000 observations in a dozen divisions. Each took about 3 s or less, but for one block to each
  row of the mesh, which took 19 s.
- Odd numbers, names and LINES; a byte-order mark, CR LF, blank rows and cells of several lines;
  pipes, links, a full or closed output, a report as input, and files cut short or given twice.

### Bugs
1. **A block is left out of the report if all of its marks are shared with other blocks.** Adjust
   the example's observations and benchmarks with this as `--blocks`:

       mark,block
       Mill,west
       Church,west
       Depot,west
       Bridge,west
       Ford,west
       Bridge,river
       Ford,river
       School,east
       Tower,east

   Blocks should have a row for `river`, with 0 interior marks. README.md says that a mark in two
   blocks is a junction, and NOTES.md that "a block whose marks all become junctions is still
   reported". The program lists just `west` and `east`, and the report never names `river`. The
   heights are right. Without the rows `Bridge,west` and `Ford,west`, the same two marks become
   junctions, and `river` is listed.

### For the owner to decide
Each of these follows the rules as written, but could hurt a user. The worst is first.

1. **Ditto marks in an ignored column lose observations, with no warning.** Give the example a
   `note` column, with a lone `"` on lines 12 and 13. As CSV, that's one note of two lines, so line
   13 is in no table, and the run exits with 0. A spreadsheet would quote them safely, but a typed
   file wouldn't. Should a cell of several lines be refused, or mentioned?
2. **A moved benchmark can leave every height wrong, and only the good benchmark doubtful.** In the
   example, mend line 13 to 24.6007, raise Harbor to 3.5120, and give `--sigma 1 --reject 0`.
   Summit's two lines go, Summit alone is DOUBTFUL, and all seven heights are 100 mm high. The data
   can't say which of two benchmarks moved. README.md warns of a loop, but here it's the whole
   network. Should the report say when rejecting leaves the heights on one benchmark?
3. **A long `--reject-lines` takes minutes.** In 865,000 observations leveled forward and back,
   listing 500 back runs takes 134 s, and deleting them 3 s. In 96,000, listing 1,000 takes 23 s,
   against 0.3 s. README.md gives the rate, and the ticket's lists are short, so I haven't called it
   a bug. It is one if a crew's whole job may be listed.
4. **Without `--sigma`, `--reject 0` can reject good work and report errors of 0.** Take two loops
   of three 1 km lines from one benchmark, where one closes exactly and the other by 1 mm. A line
   of the second goes, two marks are DOUBTFUL, and every standard error is 0.00 mm. README.md
   advises 0 for a small network, and only says that `--sigma` is better for one.
5. **Rows that are pasted twice count as new leveling.** With line 13 mended and each row twice,
   Mill's error at `--sigma 1` falls from 0.98 to 0.69 mm, with no warning.
6. **The gaps that README.md names are real,** and none gives a flag, at `--sigma 1 --reject 0`:
   - With two of a mark's three lines 50 mm off, the good one goes, and the mark is 50 mm off.
   - Of a forward and back pair 10 mm apart, in a loop with 12 km of other lines, the one that goes
     is whichever the loop's own error is against. Nothing is a suspect.
   - A spur with the same blunder in both runs keeps it.
   - Two spellings of Mühle that print alike open a loop, which hides a misclosure of 500 mm.
7. **The open question in NOTES.md stands.** On the example, `--reject-lines 3,5,8` is refused for
   cutting off Depot, so there's no report of the other marks either.

## 2027-01-07, of 8f84b1f

A second review of the same code, where the first didn't look. Two more bugs: the default grid can
take minutes, and the summary can name the wrong line as the worst. I found no panic, and no height
that the rules say is wrong. The bug and the questions above still stand.

### What I tried
- Twelve networks of 60,000 to 96,000 observations, each undivided, on the default grid and with
  `--cells 30`: corridors, shuffled and triangulated meshes, base stations with thousands of lines,
  every pair of 400 marks, and mistyped or zeroed coordinates. Printed heights and errors agreed in
  every run that finished. Three were stopped at 40 s. One is bug 1. Two were of a mesh with 2,000
  lines between random marks, which took 11 s on the default grid, and is like no leveling.
- The summary's worst line against the first that `--reject 0` takes, in 1,000 small networks with
  one blunder and sections of 0.1 to 3 km. They always agreed. Bug 2 takes a shorter section.
- 30 runs of 144 blocks with rejections, on one, two and four cores, built and released. The reports
  were identical, and the progress had each block once in each adjustment. A signal during the
  adjustment ends the run at once, with no report.
- A refusal of 50,000 parts to a slow reader, and one of 200,001 marks. Neither was cut short. A
  full or closed standard error doesn't cost the report.
- UTF-16, Windows-1252, semicolons, bare CRs, stray quotes, a trailing Ctrl-Z or NULs, and two
  observations files joined with both headers. All were refused. Repeated options and the largest
  `--cells` and `--max-rejected` did no harm.

### Bugs
1. **The default grid takes minutes and gigabytes on a narrow network that runs along an axis.** A
   railway, road or tunnel is like that when its x and y are chainage and offset. This one has a
   pair of marks every 25 m for 200 km, and 23,998 observations:

       awk -v n=8000 'BEGIN {
         print "from,to,difference,length" > "o.csv"; print "mark,x,y" > "g.csv"
         print "mark,height\nL0,100" > "b.csv"
         for (i = 0; i < n; i++) {
           print "L" i "," 25 * i ",0\nR" i "," 25 * i ",10" > "g.csv"
           print "L" i ",R" i ",0.02,0.01" > "o.csv"
           if (i) print "L" i - 1 ",L" i ",0.01,0.025\nR" i - 1 ",R" i ",0.01,0.025" > "o.csv"
         } }'
       tmp/main o.csv b.csv --grid g.csv

   It should take a second at most. It takes 0.1 s undivided, in blocks of 25 km, or on the default
   grid with the coordinates turned by one degree. The program took 133 s and 1.9 GB (127 s when
   released), and made junctions of 8,001 of the 16,000 marks. The heights are right. Half the
   length takes 39 s, and six rows of 3,000 marks take 79 s. README.md warns of blocks with many
   junctions, and NOTES.md says that a division is followed, but here the program chose the division.
2. **The summary can call a good line the worst, when the blunder is in another.** Adjust this with
   no options, and with `A,100` as the only benchmark. Line 3 was misread by a meter.

       from,to,difference,length
       A,B,1.0000,0.05
       B,A,-2.0000,0.05
       B,C,3.0004,20
       C,B,-2.9990,20
       C,A,-4.0012,20
       A,C,3.9995,20

   It should say "the worst on line 3". In exact fractions, that line's standardized residual is
   2.0000 and line 2's is 1.9950, which is far from NOTES.md's tie of one part in a million. The
   other four lines agree with line 2, and `--reject 0` takes line 3. The program says "the worst on
   line 2", and prints 2.00 for both. README.md says to "deal with the worst first, as `--reject`
   does", but `--reject-lines 2` leaves B at 101.99751, a meter high and not doubtful. That report
   does flag line 3.

### For the owner to decide
Each of these follows the rules as written. The first three use the example. In 1 and 2, its line 13
is mended to 24.6007.

1. **One spur hides a benchmark that has moved.** Raise Summit to 61.9750, add the benchmark
   `Depot,6.0483`, and give `--sigma 1 --reject 0`. Both of Summit's lines go, and it's DOUBTFUL.
   Now add the observation `Summit,Witness,0.5000,0.02`. The same two go, but there are 0 doubtful
   marks, and Witness is 100 mm high with an error of 0.14 mm. That's rule 9, since Summit keeps a
   line, though the line checks nothing. README.md only warns of a loop, and many benchmarks have a
   witness mark. Should a spur count as a benchmark's observation?
2. **Without `--sigma`, a benchmark that's wrong by any amount can pass.** With Summit a meter high,
   and `--reject 0`, there are 0 outliers, rejections and doubtful marks, and Tower is 0.73 m high.
   It's the same if the file is cut short at `Summit,6`, which puts Tower 41 m low. The only sign is
   a sigma of 213 or 11,903 mm, and errors to match. README.md says that a blunder stays if it's
   "too small to stand out". Should a sigma that no leveling has be called out?
3. **Rows that are commented out with `#` still count.** Put one in front of lines 10 and 13. They
   become lines from a new mark, `#Bridge`, so the blunder stays in, and School is 3.5 mm from where
   deleting them puts it. An undivided run exits with 0, though it does flag outliers. Should such a
   name be refused?
4. **README.md doesn't say that the files have to be UTF-8.** One that's saved in Windows-1252, with
   a mark called Mühle, exits with 2 and "it isn't UTF-8 text", and no line is named.
