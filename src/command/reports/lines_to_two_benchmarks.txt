Summary
marks                 6
benchmarks            3
other junctions       0
observations          6
degrees of freedom    3
sigma of unit weight  1.00 mm, as given (the residuals say 0.21 mm)
outliers              0 standardized beyond 3.29
rejected              2
doubtful marks        3

Blocks
block  interior marks  observations  outliers
all                 3             6         0

Rejected
line  from  to  observed (m)  residual (mm)  standardized  suspects
   6  P     Q        0.49960          60.10         19.81  -
   7  Q     P       -0.50130         -58.40        -36.94  4-5, 8-9

Heights
mark  height (m)  std error (mm)  role       doubt
A       10.00000            0.00  benchmark  -
N       12.00025            0.71  block all  -
B       15.00000            0.00  benchmark  -
P       13.00035            1.00  block all  DOUBTFUL
Q       13.56005            0.71  block all  DOUBTFUL
C       14.76000            0.00  benchmark  DOUBTFUL

Residuals
line  from  to  observed (m)  residual (mm)  redundancy  standardized  test
   2  A     N        2.00020           0.05       0.500          0.07  ok
   3  N     B        2.99970           0.05       0.500          0.07  ok
   4  N     P        1.00030          -0.20       0.500         -0.28  ok
   5  P     N       -0.99990          -0.20       0.500         -0.28  ok
   8  Q     C        1.20010          -0.15       0.500         -0.21  ok
   9  C     Q       -1.19980          -0.15       0.500         -0.21  ok
