Summary
marks                 5
benchmarks            2
other junctions       0
observations          5
degrees of freedom    2
sigma of unit weight  1.00 mm, as given (the residuals say 0.28 mm)
outliers              0 standardized beyond 3.29
rejected              2
doubtful marks        5

Blocks
block  interior marks  observations  outliers
all                 3             5         0

Rejected
line  from  to  observed (m)  residual (mm)  standardized  suspects
   4  P     Q        0.79960         512.60        320.28  2-3, 5-8
   5  Q     R        1.50010         -12.40         -8.77  6

Heights
mark  height (m)  std error (mm)  role       doubt
A      100.00000            0.00  benchmark  DOUBTFUL
P      101.20010            0.71  block all  DOUBTFUL
Q      102.51230            1.22  block all  DOUBTFUL
R      104.00000            0.71  block all  DOUBTFUL
B      104.50000            0.00  benchmark  DOUBTFUL

Residuals
line  from  to  observed (m)  residual (mm)  redundancy  standardized  test
   2  A     P        1.20030          -0.20       0.500         -0.28  ok
   3  P     A       -1.19990          -0.20       0.500         -0.28  ok
   6  R     Q       -1.48770           0.00       0.000             -  unchecked
   7  R     B        0.49980           0.20       0.500          0.28  ok
   8  B     R       -0.50020           0.20       0.500          0.28  ok
