Summary
marks                 5
benchmarks            2
other junctions       0
observations          5
degrees of freedom    2
sigma of unit weight  1.00 mm, as given (the residuals say 0.33 mm)
outliers              0 standardized beyond 3.29

Blocks
block  interior marks  observations  outliers
all                 3             4         0

Heights
mark  height (m)  std error (mm)  role
A      100.00000            0.00  benchmark
B      101.00020            0.91  block all
C      103.00040            1.22  block all
#B     100.95000            1.87  block all
Z      105.00000            0.00  benchmark

Residuals
line  from  to  observed (m)  residual (mm)  redundancy  standardized  test
   2  A     B        1.00030          -0.10       0.167         -0.24  ok
   3  B     C        2.00040          -0.20       0.333         -0.24  ok
   4  #B    C        2.05040           0.00       0.000             -  unchecked
   5  A     C        3.00010           0.30       0.500          0.24  ok
   6  A     Z        5.00080          -0.80       1.000         -0.40  ok
