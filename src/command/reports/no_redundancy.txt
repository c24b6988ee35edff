Summary
marks                    3
benchmarks               1
other junctions          0
observations             2
degrees of freedom       0
sigma of unit weight     1.00 mm, assumed, since no observation is redundant
outliers                 not tested, which takes --sigma or 2 degrees of freedom
listed but not observed  Far

Blocks
block  interior marks  observations  outliers
all                 2             2         0

Heights
mark  height (m)  std error (mm)  role
A        0.50000            0.00  benchmark
B       -0.75040            2.00  block all
C       -1.06050            2.50  block all

Residuals
line  from  to  observed (m)  residual (mm)  redundancy  standardized  test
   2  A     B       -1.25040           0.00       0.000             -  unchecked
   3  C     B        0.31010           0.00       0.000             -  unchecked
