Summary
marks                 5
benchmarks            2
other junctions       0
observations          5
degrees of freedom    2
sigma of unit weight  1.00 mm, as given (the residuals say 0.25 mm)
outliers              0 standardized beyond 3.29
rejected              1
doubtful marks        2

Blocks
block  interior marks  observations  outliers
all                 3             4         0

Rejected
line  from  to  observed (m)  residual (mm)  standardized  suspects
   7  Q     B        1.49960         -60.05        listed  5-6

Heights
mark  height (m)  std error (mm)  role       doubt
A      100.00000            0.00  benchmark  -
N      102.00035            0.71  block all  -
B      104.00000            0.00  benchmark  -
P      103.00065            1.22  block all  DOUBTFUL
Q      102.56045            1.58  block all  DOUBTFUL

Residuals
line  from  to  observed (m)  residual (mm)  redundancy  standardized  test
   2  A     N        2.00020           0.15       0.500          0.21  ok
   3  N     B        1.99950           0.15       0.500          0.21  ok
   4  A     B        4.00040          -0.40       1.000         -0.28  ok
   5  N     P        1.00030           0.00       0.000             -  unchecked
   6  P     Q       -0.44020           0.00       0.000             -  unchecked
