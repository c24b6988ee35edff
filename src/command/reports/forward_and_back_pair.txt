Summary
marks                 3
benchmarks            1
other junctions       0
observations          3
degrees of freedom    1
sigma of unit weight  1.00 mm, as given (the residuals say 0.42 mm)
outliers              0 standardized beyond 3.29
rejected              1
doubtful marks        2

Blocks
block  interior marks  observations  outliers
all                 2             3         0

Rejected
line  from  to  observed (m)  residual (mm)  standardized  suspects
   2  A     B        1.50000          40.00         28.28  3

Heights
mark  height (m)  std error (mm)  role       doubt
A       50.00000            0.00  benchmark  -
B       51.54000            1.00  block all  DOUBTFUL
C       52.23990            1.22  block all  DOUBTFUL

Residuals
line  from  to  observed (m)  residual (mm)  redundancy  standardized  test
   3  B     A       -1.54000           0.00       0.000             -  unchecked
   4  B     C        0.70020          -0.30       0.500         -0.42  ok
   5  C     B       -0.69960          -0.30       0.500         -0.42  ok
