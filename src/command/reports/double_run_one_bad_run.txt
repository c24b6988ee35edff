Summary
marks                 5
benchmarks            2
other junctions       0
observations          7
degrees of freedom    4
sigma of unit weight  1.00 mm, as given (the residuals say 0.60 mm)
outliers              0 standardized beyond 3.29
rejected              1
doubtful marks        0

Blocks
block  interior marks  observations  outliers
all                 3             7         0

Rejected
line  from  to  observed (m)  residual (mm)  standardized  suspects
   6  Q     R        1.54010         -40.48        -32.00  -

Heights
mark  height (m)  std error (mm)  role       doubt
A      100.00000            0.00  benchmark  -
P      101.20006            0.63  block all  -
Q      102.00042            0.77  block all  -
R      103.50004            0.63  block all  -
B      104.00000            0.00  benchmark  -

Residuals
line  from  to  observed (m)  residual (mm)  redundancy  standardized  test
   2  A     P        1.20030          -0.24       0.600         -0.31  ok
   3  P     A       -1.19990          -0.16       0.600         -0.21  ok
   4  P     Q        0.79960           0.76       0.600          0.98  ok
   5  Q     P       -0.80120           0.84       0.600          1.08  ok
   7  R     Q       -1.49970           0.08       0.400          0.13  ok
   8  R     B        0.49980           0.16       0.600          0.21  ok
   9  B     R       -0.50020           0.24       0.600          0.31  ok
