Summary
marks                 5
benchmarks            2
other junctions       0
observations          6
degrees of freedom    3
sigma of unit weight  0.69 mm, estimated from the residuals
outliers              0 standardized beyond 1.73
rejected              2
doubtful marks        5

Blocks
block  interior marks  observations  outliers
all                 3             6         0

Rejected
line  from  to  observed (m)  residual (mm)  standardized  suspects
   7  R     Q       -1.49970         -49.80        listed  -
   6  Q     R        1.50010          49.40        listed  2-5, 8-9

Heights
mark  height (m)  std error (mm)  role       doubt
A      100.00000            0.00  benchmark  DOUBTFUL
P      101.20010            0.49  block all  DOUBTFUL
Q      102.00050            0.69  block all  DOUBTFUL
R      103.55000            0.49  block all  DOUBTFUL
B      104.05000            0.00  benchmark  DOUBTFUL

Residuals
line  from  to  observed (m)  residual (mm)  redundancy  standardized  test
   2  A     P        1.20030          -0.20       0.500         -0.41  ok
   3  P     A       -1.19990          -0.20       0.500         -0.41  ok
   4  P     Q        0.79960           0.80       0.500          1.63  ok
   5  Q     P       -0.80120           0.80       0.500          1.63  ok
   8  R     B        0.49980           0.20       0.500          0.41  ok
   9  B     R       -0.50020           0.20       0.500          0.41  ok
