Summary
marks                 5
benchmarks            2
other junctions       0
observations          6
degrees of freedom    3
sigma of unit weight  1.00 mm, as given (the residuals say 0.28 mm)
outliers              0 standardized beyond 3.29
rejected              2
doubtful marks        5

Blocks
block  interior marks  observations  outliers
all                 3             6         0

Rejected
line  from  to  observed (m)  residual (mm)  standardized  suspects
   4  P     Q        0.79960          50.40         16.70  -
   5  Q     P       -0.80120         -48.80        -30.86  2-3, 6-9

Heights
mark  height (m)  std error (mm)  role       doubt
A      100.00000            0.00  benchmark  DOUBTFUL
P      101.20010            0.71  block all  DOUBTFUL
Q      102.05010            1.00  block all  DOUBTFUL
R      103.55000            0.71  block all  DOUBTFUL
B      104.05000            0.00  benchmark  DOUBTFUL

Residuals
line  from  to  observed (m)  residual (mm)  redundancy  standardized  test
   2  A     P        1.20030          -0.20       0.500         -0.28  ok
   3  P     A       -1.19990          -0.20       0.500         -0.28  ok
   6  Q     R        1.50010          -0.20       0.500         -0.28  ok
   7  R     Q       -1.49970          -0.20       0.500         -0.28  ok
   8  R     B        0.49980           0.20       0.500          0.28  ok
   9  B     R       -0.50020           0.20       0.500          0.28  ok
