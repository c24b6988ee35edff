Summary
marks                 5
benchmarks            2
other junctions       0
observations          7
degrees of freedom    4
sigma of unit weight  1.00 mm, as given (the residuals say 15.43 mm)
outliers              7 standardized beyond 3.29, the worst on line 5
rejected              1, stopped with more to reject
doubtful marks        0

Blocks
block  interior marks  observations  outliers
all                 3             7         7

Rejected
line  from  to  observed (m)  residual (mm)  standardized  suspects
   4  P     Q        0.79960          21.12         16.70  -

Heights
mark  height (m)  std error (mm)  role       doubt
A      100.00000            0.00  benchmark  -
P      101.20986            0.63  block all  -
Q      102.03058            0.77  block all  -
R      103.54024            0.63  block all  -
B      104.05000            0.00  benchmark  -

Residuals
line  from  to  observed (m)  residual (mm)  redundancy  standardized  test
   2  A     P        1.20030           9.56       0.600         12.34  OUTLIER
   3  P     A       -1.19990          -9.96       0.600        -12.86  OUTLIER
   5  Q     P       -0.80120         -19.52       0.400        -30.86  OUTLIER
   6  Q     R        1.50010           9.56       0.600         12.34  OUTLIER
   7  R     Q       -1.49970          -9.96       0.600        -12.86  OUTLIER
   8  R     B        0.49980           9.96       0.600         12.86  OUTLIER
   9  B     R       -0.50020          -9.56       0.600        -12.34  OUTLIER
