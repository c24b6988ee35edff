Summary
marks                 3
benchmarks            1
other junctions       0
observations          3
degrees of freedom    1
sigma of unit weight  1.50 mm, estimated from the residuals
outliers              not tested, which takes --sigma or 2 degrees of freedom

Blocks
block  interior marks  observations  outliers
all                 2             3         0

Heights
mark  height (m)  std error (mm)  role
A       50.00000            0.00  benchmark
B       51.20020            0.72  block all
C       51.99970            1.34  block all

Residuals
line  from  to  observed (m)  residual (mm)  redundancy  standardized  test
   2  A     B        1.20040          -0.20       0.071             -  unchecked
   3  B     C        0.80110          -1.60       0.571             -  unchecked
   4  C     A       -1.99870          -1.00       0.357             -  unchecked
