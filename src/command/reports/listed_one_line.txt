Summary
marks                 5
benchmarks            2
other junctions       0
observations          7
degrees of freedom    4
sigma of unit weight  1.00 mm, as given (the residuals say 0.63 mm)
outliers              0 standardized beyond 3.29
rejected              1
doubtful marks        0

Blocks
block  interior marks  observations  outliers
all                 3             7         0

Rejected
line  from  to  observed (m)  residual (mm)  standardized  suspects
   7  R     Q       -1.53970          39.84        listed  -

Heights
mark  height (m)  std error (mm)  role       doubt
A      100.00000            0.00  benchmark  -
P      101.19998            0.63  block all  -
Q      102.00026            0.77  block all  -
R      103.50012            0.63  block all  -
B      104.00000            0.00  benchmark  -

Residuals
line  from  to  observed (m)  residual (mm)  redundancy  standardized  test
   2  A     P        1.20030          -0.32       0.600         -0.41  ok
   3  P     A       -1.19990          -0.08       0.600         -0.10  ok
   4  P     Q        0.79960           0.68       0.600          0.88  ok
   5  Q     P       -0.80120           0.92       0.600          1.19  ok
   6  Q     R        1.50010          -0.24       0.400         -0.38  ok
   8  R     B        0.49980           0.08       0.600          0.10  ok
   9  B     R       -0.50020           0.32       0.600          0.41  ok
