Summary
marks                 9
benchmarks            2
other junctions       1
observations          9
degrees of freedom    2
sigma of unit weight  1.00 mm, as given (the residuals say 0.37 mm)
outliers              0 standardized beyond 3.29
rejected              1
doubtful marks        5

Blocks
block  interior marks  observations  outliers
west                3             5         0
east                3             4         0

Rejected
line  from  to  observed (m)  residual (mm)  standardized  suspects
   4  N     P1       0.50030       -1000.20       -411.78  5-7, 9

Heights
mark  height (m)  std error (mm)  role        doubt
A      100.00000            0.00  benchmark   -
N      102.00020            0.63  block west  -
P1     101.50030            2.12  block west  DOUBTFUL
P2     102.25010            1.73  junction    DOUBTFUL
P3     101.99990            1.48  block east  DOUBTFUL
P4     104.10000            1.00  block east  DOUBTFUL
S      102.55010            1.84  block east  DOUBTFUL
Z      105.00000            0.00  benchmark   -
T      100.12500            0.71  block west  -

Residuals
line  from  to  observed (m)  residual (mm)  redundancy  standardized  test
   2  A     N        2.00040          -0.20       0.600         -0.26  ok
   3  N     A       -1.99980          -0.40       0.600         -0.52  ok
   5  P1    P2       0.74980           0.00       0.000             -  unchecked
   6  P2    P3      -0.25020           0.00       0.000             -  unchecked
   7  P3    P4       2.10010           0.00       0.000             -  unchecked
   8  P2    S        0.30000           0.00       0.000             -  unchecked
   9  P4    Z        0.90000           0.00       0.000             -  unchecked
  10  N     Z        2.99940           0.40       0.800          0.32  ok
  11  A     T        0.12500           0.00       0.000             -  unchecked
