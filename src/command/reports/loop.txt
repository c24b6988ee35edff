Summary
marks                 3
benchmarks            1
other junctions       0
observations          3
degrees of freedom    1
sigma of unit weight  2.45 mm, estimated from the residuals
outliers              not tested, which takes --sigma or 2 degrees of freedom

Blocks
block  interior marks  observations  outliers
all                 2             3         0

Heights
mark  height (m)  std error (mm)  role
A      100.00000            0.00  benchmark
B      101.00100            2.24  block all
C      103.00300            3.00  block all

Residuals
line  from  to  observed (m)  residual (mm)  redundancy  standardized  test
   2  A     B        1.00000           1.00       0.167             -  unchecked
   3  B     C        2.00000           2.00       0.333             -  unchecked
   4  C     A       -3.00600           3.00       0.500             -  unchecked
