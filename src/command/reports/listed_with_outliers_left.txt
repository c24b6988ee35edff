Summary
marks                 6
benchmarks            2
other junctions       0
observations          12
degrees of freedom    8
sigma of unit weight  1.00 mm, as given (the residuals say 8.08 mm)
outliers              8 standardized beyond 3.29, the worst on line 5
rejected              1
doubtful marks        0

Blocks
block  interior marks  observations  outliers
all                 4            12         8

Rejected
line  from  to  observed (m)  residual (mm)  standardized  suspects
   9  Q     S        0.97960          22.14        listed  -

Heights
mark  height (m)  std error (mm)  role       doubt
A      100.00000            0.00  benchmark  -
P      101.20570            0.63  block all  -
Q      102.00464            0.69  block all  -
B      104.00000            0.00  benchmark  -
R      100.51274            0.64  block all  -
S      103.00637            0.75  block all  -

Residuals
line  from  to  observed (m)  residual (mm)  redundancy  standardized  test
   2  A     P        1.20030           5.40       0.605          6.94  OUTLIER
   3  P     Q        0.80040          -1.46       0.684         -1.25  ok
   4  Q     B        1.99910          -3.74       0.518         -5.19  OUTLIER
   5  A     R        0.53020         -17.46       0.584        -22.84  OUTLIER
   6  R     S        2.49970          -6.07       0.461         -8.94  OUTLIER
   7  S     B        1.00060          -6.97       0.722         -5.80  OUTLIER
   8  P     R       -0.70010           7.14       0.541          9.71  OUTLIER
  10  P     S        1.79930           1.38       0.685          1.18  ok
  11  R     Q        1.50040          -8.50       0.678         -7.30  OUTLIER
  12  A     Q        2.00090           3.74       0.839          2.36  ok
  13  B     P       -2.79940           5.10       0.868          3.16  ok
  14  S     A       -3.00070          -5.67       0.815         -3.63  OUTLIER
