# Helmert Blocking Adjuster

This command is for surveyors who have to adjust a large leveling network by least squares. You give
it the height differences that you observed between marks, and the benchmarks whose heights are
fixed. It reports each mark's height and standard error, and flags the observations that don't fit.
It can also reject blunders, and say what to level again.

To handle tens of thousands of observations, it divides the marks into blocks. It reduces the blocks
in parallel to the junction marks between them, solves for those, and then recovers the rest.

## A first run

Build it, and adjust the small network in examples/, which has a blunder of 30 mm on line 13:

    stet release -o out/helmert
    out/helmert examples/observations.csv examples/benchmarks.csv --blocks examples/blocks.csv --sigma 1

`--sigma 1` says that the leveling is good to 1 mm over a kilometer. Each block's progress goes to
standard error, and this report goes to standard output:

    Summary
    marks                 9
    benchmarks            2
    other junctions       2
    observations          14
    degrees of freedom    7
    sigma of unit weight  1.00 mm, as given (the residuals say 6.04 mm)
    outliers              8 standardized beyond 3.29, the worst on line 13

    Blocks
    block  interior marks  observations  outliers
    west                3             7         2
    east                2             6         5

    Heights
    mark    height (m)  std error (mm)  role
    Harbor     3.41200            0.00  benchmark
    Mill       9.22749            0.98  block west
    Depot      6.04704            0.89  block west
    Church    17.55215            1.02  block west
    Bridge    21.29700            0.94  junction
    Ford      14.77031            1.11  junction
    School    38.41562            0.95  block east
    Tower     45.90768            0.86  block east
    Summit    61.87500            0.00  benchmark

    Residuals
    line  from    to      observed (m)  residual (mm)  redundancy  standardized  test
       2  Harbor  Mill         5.81910          -3.61       0.464         -3.95  OUTLIER
       3  Harbor  Depot        2.63630          -1.26       0.337         -1.99  ok
       4  Mill    Church       8.32660          -1.94       0.435         -2.41  ok
       5  Depot   Church      11.50650          -1.39       0.505         -1.35  ok
       6  Mill    Bridge      12.07120          -1.70       0.626         -1.39  ok
       7  Church  Bridge       3.74700          -2.15       0.372         -3.36  OUTLIER
       8  Depot   Ford         8.72430          -1.02       0.533         -0.87  ok
       9  Bridge  Ford        -6.53140           4.72       0.439          5.46  OUTLIER
      10  Bridge  School      17.11330           5.33       0.528          5.32  OUTLIER
      11  Ford    Tower       31.13070           6.67       0.597          5.16  OUTLIER
      12  School  Tower        7.48870           3.36       0.425          4.52  OUTLIER
      13  Bridge  Tower       24.63130         -20.61       0.674        -15.87  OUTLIER
      14  School  Summit      23.45890           0.48       0.591          0.42  ok
      15  Tower   Summit      15.97190          -4.58       0.473         -5.64  OUTLIER

The blunder gets seven good lines flagged too, but the summary names line 13 as the worst. Add
`--reject 0` to have the program take it out, or `--reject-lines 13` to name it yourself. Either
way, no outlier is left.

## What's proved, and what's tested

The proofs cover the bookkeeping, from what was read to what's handed to the report:
- A network is refused as unreached exactly when some mark has no route to a benchmark, and the
  refusal names those marks.
- Every mark is interior to exactly one block or is a junction, and no observation joins the
  interiors of two blocks. Each of your blocks that has an observed mark is reported once.
- The junction system is the sum of what the blocks have added, and a block only counts as finished
  once it has added each of its reduced equations.
- Every mark gets a height, and a benchmark keeps the one that was read.
- Each observation is reported once, as kept or as rejected, and a rejected one has no part in the
  final heights. The lines that you list go first, and without `--reject` no others do.
- Given the suspects, the doubtful marks are exactly those that "Rejecting blunders" describes.

Everything else is only tested, and no proof rules out a crash:
- **The arithmetic isn't proved.** Heights, errors and residuals are compared with undivided
  solutions and exact fractions, and heights and residuals with known answers for up to 100,000
  marks.
- The outliers, the lines that `--reject` takes and their suspects are compared with slow models.
- Simulations check that no task ever sees part of a block in the junction system.
- Other tests cover reading the files and options, finding each mark's block, printing, the exit
  codes and speed.

Every run also checks that each block was added exactly once, and that no rejection cuts a mark off.

## The files

The files are CSV with a header. Columns may be in any order, and others are ignored.

| File | Columns | Meaning |
|-|-|-|
| Observations | `from`, `to`, `difference`, and `length` or `weight` | The difference is the height of `to` less that of `from`, in meters. A length in kilometers gives a weight of 1 / length. |
| Benchmarks | `mark`, `height` | The height is in meters, and is held fixed. |
| `--blocks` | `mark`, `block` | A mark with a blank block, or in two blocks, is a junction. |
| `--grid` | `mark`, `x`, `y` | The coordinates may be in any unit. |

- **Files have to be UTF-8.** One that isn't can't be read, and the message doesn't name a line.
- **A row that begins with `#` isn't a comment.** It still counts, and `#Bridge` is taken for a new
  mark. Delete the row, or use `--reject-lines`.
- **Rows that are pasted twice count as new leveling,** with no warning, so the standard errors come
  out too small.
- **Each row has to be on one line, so don't type ditto marks.** To CSV, a lone `"` on two rows is
  one cell that takes in all that's between them. So a cell with a line break is refused, in any
  column of any file, at the line where its row begins. A quoted cell on one line is fine.
- **Names are compared exactly,** but for the spaces around them, so beware of look-alikes. An ü
  typed as one character and as two, or a name with an invisible character in it, makes two marks
  that print alike. `--blocks` and `--grid` refuse the one that isn't listed, but an undivided run
  doesn't.

The program exits with 0 if the network was adjusted, even with outliers. It exits with 1 if the data
is refused, 2 for a wrong option or a file that can't be read, and 3 if the report can't be written.

## Dividing the network

The network is one block unless you give `--blocks FILE` or `--grid FILE`. That file has to list
every mark but the benchmarks, which are always junctions. Where an observation crosses between
blocks, one of its ends becomes a junction too.

**The heights agree with a single undivided solution to within 0.001 mm,** however the marks are
divided and whatever order the blocks finish in. If a height or a difference is over 10 km, that
becomes one part in 10^10 of the largest. They're printed to 0.01 mm, a benchmark's too.

With `--blocks`, the report has just the blocks that you give an observed mark, even those whose
marks are all junctions. They come in the order of their first row that has such a mark.

With `--grid`, `--cells N` cuts the marks' extent into N by N equal cells. By default the grid has
the fewest cells that hold up to 2,000 marks on average, or just one if those would be slow, as they
are when they cut a railway lengthwise. They count as slow if some block's observations reach more
than 357 junctions, not counting benchmarks. For a block of over 2,000 interior marks, the limit is
8 times the square root of their number.

**`--cells` and `--blocks` are followed as given, however slow they are.** Keep each block's junctions
to its border, since its time grows with the cube of their number. On four cores, a square mesh of
96,000 observations takes about a second, and one of 870,000 takes 30 to 60 s. Long lines between
nodal marks are much quicker, and 860,000 such observations take 3 s.

## Reading the report

- **Sigma** is the standard error of an observation of weight 1, and scales all the others. It's
  estimated from the residuals unless you give `--sigma`.
- **A residual** is the adjusted difference less the observed one. Its **redundancy** is the share
  of a blunder that would show in it. Its **standardized** value is the residual divided by its own
  standard error.
- **OUTLIER** marks a residual that a good observation would reach one time in 1,000, by Baarda's
  test with `--sigma`, and by Pope's without. It still counts in the adjustment.
- **The worst** outlier has the standardized residual that's largest in size before rounding, and
  the earliest line wins a tie. Deal with it first, since a blunder can get its neighbors flagged,
  or hide a smaller one.
- **unchecked** marks a residual that can't be tested, such as that of the only line to a mark.

**Give `--sigma` for a small network.** Without it, a benchmark that's a meter off can pass, with
only a huge sigma to show it. And `--reject 0` can then reject good work, and give standard errors
of 0.

## Rejecting blunders

`--reject LIMIT` rejects the worst outlier if its standardized residual is beyond LIMIT, adjusts
without it, and repeats. **Use 0 for a small network, with `--sigma`, and 5 for tens of thousands of
observations,** where 0 would lose good ones. It stops after 100 rejections, or `--max-rejected N`,
and still exits with 0. The summary then says if there's more to reject.

Each rejection takes about as long as one adjustment. If rounding could change which line goes, that
close call is settled by adjusting undivided, which takes a few times as long.

The report is then of the kept observations, and tells you what to level again:
- **Rejected** lists what went, in order. Each line has its residual from the final heights, and its
  standardized residual as it was when rejected.
- **Suspects** are the kept lines that a rejection turned into the only route from some mark to the
  benchmarks, and every line of each section that it turned into one. A section is all the kept
  lines between the same two marks, in either direction, anywhere in the file. Along a line of
  sections the data can't say which is wrong, so level these again too.
- **DOUBTFUL** marks a height that may be off by the whole blunder, since every route from it to a
  benchmark uses a rejected line or a suspect. A benchmark is doubtful if all its observations are
  rejected or suspects, since it may have moved, unless it's the only one. It keeps its height.

### A height that isn't doubtful can still be off

A blunder that's too small to stand out stays, and so does one in every run of a spur. Of a forward
and back pair, the wrong one may go, and in a loop that leaves no suspects. Two blunders at one mark
can look like blunders in its other lines, which then go instead.

A benchmark that has moved isn't always doubtful either. To see this, mend the example's line 13 to
24.6007, and give `--sigma 1 --reject 0`:
- **The good benchmark may be the doubtful one, with every height wrong.** The data can't say which
  of two has moved. Raise Harbor by 100 mm, and it's Summit's two lines that go. Only Summit is
  DOUBTFUL, and all seven heights are 100 mm high.
- **One that keeps a spur or a loop of its own isn't doubtful, and nor are the marks on it.** A
  witness mark is enough. Raise Summit by 100 mm, and add the benchmark `Depot,6.0483` and the
  observation `Summit,Witness,0.5000,0.02`. Both of Summit's other lines go, and nothing is
  doubtful, though Summit and Witness are 100 mm high.

**So read Rejected, even if nothing is doubtful. Look for lines that meet at or near one benchmark,
with residuals of about the same size,** such as 100 mm on lines 14 and 15 in both of those. That
benchmark disagrees with the rest by that much, and either side may have moved. Don't trust it, or
the marks that still hang from it. If just one other benchmark holds the rest, don't trust their
heights either, until you've leveled to a third.

## Rejecting lines that you know are bad

`--reject-lines 14,9` rejects the observations on those lines, whatever their test says. They go
first, in the order given, and a second `--reject-lines` adds more. Each is reported like any other
rejection, but says `listed` under `standardized`. Without `--reject` nothing else goes. With it,
that goes on from what's left, and the listed lines don't count toward `--max-rejected`.

There's no report if the list is wrong:
- The program exits with 2 if the list isn't whole numbers from 1 up with single commas between, or
  has one twice.
- It exits with 1 if a number has no observation on its line, and gives that number.
- It exits with 1 if **a listed line is the only route left from some marks to the benchmarks,** as
  a spur's last line is, and names the line and those marks. Level it again, or delete those marks'
  observations.

Nothing is adjusted until all the listed lines have gone. Each still takes about 0.3 s in a network
of 850,000 observations, so a list of hundreds takes minutes.
