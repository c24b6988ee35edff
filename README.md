# Helmert Blocking Adjuster

Adjusts a leveling network by least squares. It splits the network into blocks, reduces them in
parallel to their junction marks, solves the junction system, and recovers each block's heights. It
reports every mark's height and standard error, and every residual, with outliers flagged. It can
also reject blunders that it finds or that you list, adjust without them, and say what to level
again.

**The heights agree with a single undivided solution to within 0.001 mm,** however the marks are
divided and whatever order the blocks finish in. If a height or a difference is over 10 km, that
becomes one part in 10^10 of the largest. They're printed to 0.01 mm, a benchmark's too.

## Running it

    stet release -o out/helmert

    # With your own blocks
    out/helmert examples/observations.csv examples/benchmarks.csv --blocks examples/blocks.csv

    # Along a 2 by 2 grid, for leveling that's known to be good to 1 mm over a kilometer
    out/helmert examples/observations.csv examples/benchmarks.csv \
      --grid examples/coordinates.csv --cells 2 --sigma 1

    # Without the blunders
    out/helmert examples/observations.csv examples/benchmarks.csv --sigma 1 --reject 0

    # Without a line that you know is bad
    out/helmert examples/observations.csv examples/benchmarks.csv --reject-lines 13

With neither `--blocks` nor `--grid`, the network is one block. The report goes to standard output,
and each block's progress to standard error. The example has a blunder of 30 mm on line 13.

The files are CSV with a header. Columns may be in any order, and others are ignored.

| File | Columns | |
|-|-|-|
| Observations | `from`, `to`, `difference`, and `length` or `weight` | The height of `to` less that of `from`, in meters. A length in kilometers gives a weight of 1 / length. |
| Benchmarks | `mark`, `height` | In meters, and held fixed. |
| `--blocks` | `mark`, `block` | A mark with a blank block, or in two blocks, is a junction. |
| `--grid` | `mark`, `x`, `y` | In any unit. `--cells N` cuts their extent into N by N equal cells. |

The last two have to list every mark but the benchmarks, which are always junctions. Where an
observation crosses between blocks, one of its ends becomes a junction too.

Each block that you give an observed mark has its row under Blocks and its progress, even if all of
its marks are junctions. They come in the order of their first row that has an observed mark. A
block with no observed mark isn't reported.

**Without `--cells`, the grid has the fewest cells that hold up to 2,000 marks on average, or just
one if those would be slow,** as they are when they cut a railway lengthwise. They count as slow if
some block's observations reach more than 357 junctions, not counting benchmarks. For a block of
over 2,000 interior marks, the limit is 8 times the square root of their number, which is twice the
border of a square. `--cells` and `--blocks` are followed as given, however slow they are.

**Each row has to be on one line, so don't type ditto marks.** To CSV, a lone `"` on two rows is one
cell that takes in all that's between them, just like a note of several lines. So in any of the
files, a cell with a line break in it is refused, even in a column that's ignored, and the message
gives the line where its row begins. A quoted cell on one line is fine, such as `"windy, and wet"`.

**Names are compared exactly,** but for the spaces around them, so beware of look-alikes. An ü typed
as one character and as two, or a name with an invisible character in it, makes two marks that print
alike. `--blocks` and `--grid` refuse the one that isn't listed, but an undivided run doesn't.

It exits with 0 if the network was adjusted, even with outliers. It exits with 1 if the data is
refused, 2 for a wrong option or a file that can't be read, and 3 if the report can't be written.

## Reading the report

- **Sigma** is the standard error of an observation of weight 1, and scales all the others. It's
  estimated from the residuals unless you give `--sigma`, which is better for a small network.
- **A residual** is the adjusted difference less the observed one. Its **redundancy** is the share
  of a blunder that would show in it.
- **OUTLIER** marks a residual that a good observation would reach one time in 1,000, by Baarda's
  test with `--sigma`, and by Pope's without. It still counts in the adjustment. A blunder can get
  its neighbors flagged, or hide a smaller one, so deal with the worst first, as `--reject` does.
- **The worst**, in the summary, is the outlier whose standardized residual is largest in size,
  before it's rounded for printing. Of those that tie, it's the earliest line.
- **unchecked** marks one that can't be tested, such as the only line to a mark.

On four cores, a square mesh of 96,000 observations takes about a second, and one of 870,000 takes
30 to 60 s, mostly in the junction system, which one core solves. Long lines between nodal marks are
much quicker: 860,000 observations take 3 s. Keep each block's junctions to its border, since its time grows
with the cube of their number.

## Rejecting blunders

`--reject LIMIT` rejects the largest OUTLIER whose standardized residual is beyond LIMIT, adjusts
without it, and repeats until there's none. Of those that tie, the earliest line goes. **Use 0 for a
small network, and 5 for tens of thousands of observations,** where 0 would lose good ones. LIMIT
may be up to 1e12. It stops after 100 rejections, or `--max-rejected N`, and still exits with 0. The
summary then says if there's more to reject.

The report is of the kept observations, and tells you what to level again:
- **Rejected** lists what went, in order. Each has its residual from the final heights, and its
  standardized residual as it was when rejected, or `listed` if you named it (see below).
- **Suspects** are the kept lines that a rejection turned into the only route from some mark to the
  benchmarks, and every line of each section that it turned into one. Along a line of sections the
  data can't say which is wrong, so level these again too.
  - A section is all the kept lines between the same two marks, in either direction, anywhere in the
    file. A mark's lines to two different benchmarks are two sections.
  - One that was already an only route, such as a spur, isn't turned into one again, but its last
    line is a suspect if the others go. Rejecting one run of a section in a loop, while another is
    kept, leaves no suspects.
  - A suspect may be rejected later, or be a later rejection's suspect too. It stays listed under
    each, once in a row.
- **DOUBTFUL** marks a height that may be off by the whole blunder, since every route from it to a
  benchmark uses a rejected line or a suspect. A benchmark is doubtful if all its observations are
  rejected or suspects, since it may have moved, unless it's the only one. It keeps its height.

It has limits, so **a height that isn't doubtful can still be off.** A blunder that's too small to
stand out stays, and so does one in every run of a spur. Of a forward and back pair, the wrong one
may go. Two blunders at one mark can look like blunders in its other lines, which then go instead.

**A benchmark that has moved isn't always doubtful.** These use the example, with line 13 mended to
24.6007, and `--sigma 1 --reject 0`:
- **The good benchmark may be the doubtful one, with every height wrong.** The data can't say which
  of two has moved. Raise Harbor by 100 mm, and it's Summit's two lines that go. Only Summit is
  DOUBTFUL, and all seven heights are 100 mm high.
- **One that keeps a spur or a loop of its own isn't doubtful, and nor are the marks on it.** A
  witness mark is enough. Raise Summit by 100 mm, and add the benchmark `Depot,6.0483` and the
  observation `Summit,Witness,0.5000,0.02`. Both of Summit's other lines go, and nothing is
  doubtful, though Summit and Witness are 100 mm high.

**So read Rejected, even if nothing is doubtful. Look for lines that meet at or near one benchmark,
with residuals of about the same size,** such as 100 mm on lines 14 and 15 in both of those. That
benchmark disagrees with the rest by that much, and either side may have moved. Don't trust it, or
the marks that still hang from it. If just one other benchmark holds the rest, don't trust their
heights either, until you've leveled to a third.

Each rejection takes about as long as one adjustment. If rounding could change which line goes, as
it can with extreme weights, that's settled by adjusting undivided, and takes a few times as long.

## Rejecting lines that you know are bad

`--reject-lines LINES` rejects the observations on those lines, whatever their test says, and keeps
a record of them in the report. LINES is line numbers as the report gives them, with commas between,
such as `6` or `14,9`. They go first, in the order given, and a second `--reject-lines` adds more.

Each is a rejection like any other, with its row under Rejected, its suspects and any doubtful
marks. Its row says `listed` under `standardized`. Without `--reject` nothing else goes, though
outliers are still flagged. With it, that goes on from what's left, and the listed lines don't count
toward `--max-rejected`.

There's no report if the list is wrong:
- It exits with 2 if LINES isn't whole numbers from 1 up with single commas between, or has one
  twice.
- It exits with 1 if a number has no observation on its line, and gives that number.
- It exits with 1 if **a listed line is the only route left from some marks to the benchmarks,** as
  a spur's last line is, and names the line and those marks. They'd have no height without it. Level
  it again, or delete those marks' observations.

Nothing is adjusted until they've all gone. Finding each one's suspects takes about 0.3 s in a
network of 850,000 observations.

## What's proved, and what's tested

The proofs cover the bookkeeping, and not the arithmetic. They start from what was read, and end at
what's handed to the report. So reading the files and options, printing the report and messages, and
the exit codes are only tested. No proof rules out a crash.

Proved:
- **Unreached marks.** A network is refused as unreached exactly when some mark has no route to a
  benchmark, and nothing is adjusted unless every mark has one. The refusal names each unreached
  part's marks, once each, and no others.
- **The division.** Every mark is interior to exactly one block, or is a junction. No observation
  joins the interiors of two blocks, and each is assigned to exactly one block or to the junction
  system. A mark stays in its block, unless it's a benchmark or one of its observations crosses to
  another block. The heights come from that division, and rejecting changes no block and no mark's
  role. Finding each mark's block from your file or the grid is only tested, and so is that a
  crossing makes a junction of just one end.
- **Your blocks.** With `--blocks`, the report gets each block that you gave an observed mark
  exactly once, and no other. Their order is only tested.
- **The junction system** is the sum of what the blocks have added to it. A block adds each of its
  reduced equations once, and only then counts as finished. Nothing else adds any. What's solved is
  that sum, with the observations between junctions. That a block's equations take in all of its
  observations is only tested, and so is that it adds them in one step.
- **Benchmarks.** A mark is a benchmark exactly when it was read as one. It keeps the height that
  was read, and the adjustment gives it no error.
- **Nothing is left blank.** Every mark gets a height, and every kept observation a residual, from
  the solution of its own block or of the junction system. A run only succeeds if its report was
  written.
- **Kept or rejected.** The report gets each observation exactly once, as kept or as rejected, and
  a rejected one has no part in any height. Without `--reject` or `--reject-lines`, all are kept.
- **Listed lines.** The lines that you list are rejected first, in your order, and only they are
  marked `listed`. Without `--reject`, nothing else goes, and the report isn't told that there's
  more to reject. You get no heights if a number has no observation, or if the lines would cut a
  mark off, and neither of those two checks refuses a good list. It's only tested that nothing else
  refuses one, that a refusal names the right lines and marks, and that listed lines don't count
  toward `--max-rejected`.
- **Doubtful marks.** Given the suspects, the marks found doubtful are exactly those described under
  "Rejecting blunders". Finding the suspects is only tested.

Only tested:
- **The arithmetic, and so the tolerance.** No proof says that a height, a standard error or a
  residual is the right number.
  - Generated networks of 9 and of 120 marks are compared with a dense undivided solution,
    unrounded. The small ones finish in each order of three blocks, and the others in random orders
    of up to 12.
  - Networks of up to 100,000 marks are built from a known answer, and their unrounded heights and
    residuals have to meet the tolerance, whole and in 9 or 144 blocks. The worst height is off by
    under a nanometer. Their standard errors are only compared between divisions.
  - Printed results and outlier verdicts are compared with exact fractions, for weights from 1e-12
    to 1e12. If sigma is estimated and they go beyond 1e-6 to 1e6, a standard error may be off by a
    millionth of itself (see NOTES.md).
- **That no task sees part of a block in the junction system.** Simulations check it at each step,
  while the blocks of generated networks race, and while up to seven generated blocks do.
- **Which lines are rejected, and that it's the same in every division.** Generated networks are
  compared with a slow model, and so are their suspects. With weights from 1e-6 to 1e6, 700 more are
  run in four divisions each, and compared with exact fractions. Twenty blunders are planted in each
  of two networks of 48,000 observations, and the results have to be those of deleting the rejected
  lines by hand.
- **Which outlier the summary calls the worst.** It has to be the one that the slow model rejects
  first, in generated networks and among outliers that nearly tie.
- **A listed line's suspects, and what `--reject` finds after it.** Generated networks and lists are
  compared with the slow model. In networks of 48,000 observations, listing lines has to give the
  results of deleting them, and listing those that `--reject` finds has to give its report.
- **That a height left wrong by a large blunder in a loop is doubtful.** Generated networks, with
  one to three runs of each line, get up to three blunders and are compared with their true heights.
  So is a national network with three benchmarks that have moved, leveled one way and both ways.
- **That the default grid is quick on a narrow network.** Generated corridors of up to 20,000 marks
  are timed against the same ones undivided.
- The outlier tests, the grid, reading the files and laying out the report. Generated surveys go
  through the whole command, and each printed height, residual and refusal is compared with a
  model's. Generated notes are typed into each file, which has to be read in full or refused, and a
  report has to have each line of the observations once.

Checked on every run: each block was added exactly once before the junction system is solved. The
check is proved to come first. And after each rejection, every mark still has a route to a
benchmark, or the run stops with no report. A mark's only route is unchecked, and so `--reject`
doesn't pick it, but that rests on the arithmetic.
