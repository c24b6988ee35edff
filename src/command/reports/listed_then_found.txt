Summary
marks                 6
benchmarks            2
other junctions       2
observations          10
degrees of freedom    6
sigma of unit weight  1.00 mm, as given (the residuals say 5.56 mm)
outliers              6 standardized beyond 3.29, the worst on line 9
rejected              3, stopped with more to reject
doubtful marks        0

Blocks
block  interior marks  observations  outliers
west                2             5         2
east                0             0         0

Rejected
line  from  to  observed (m)  residual (mm)  standardized  suspects
  13  B     P       -2.79940          -2.03        listed  -
   3  P     Q        0.80040           6.53        listed  -
   5  A     R        0.53020         -31.82        -24.13  -

Heights
mark  height (m)  std error (mm)  role        doubt
A      100.00000            0.00  benchmark   -
P      101.19857            0.77  block west  -
Q      102.00551            0.70  junction    -
B      104.00000            0.00  benchmark   -
R      100.49838            0.86  block west  -
S      102.99462            0.72  junction    -

Residuals
line  from  to  observed (m)  residual (mm)  redundancy  standardized  test
   2  A     P        1.20030          -1.73       0.405         -2.71  ok
   4  Q     B        1.99910          -4.61       0.516         -6.42  OUTLIER
   6  R     S        2.49970          -3.46       0.451         -5.15  OUTLIER
   7  S     B        1.00060           4.78       0.742          3.93  OUTLIER
   8  P     R       -0.70010          -0.10       0.398         -0.15  ok
   9  Q     S        0.97960           9.51       0.489         13.60  OUTLIER
  10  P     S        1.79930          -3.26       0.689         -2.78  ok
  11  R     Q        1.50040           6.73       0.644          5.93  OUTLIER
  12  A     Q        2.00090           4.61       0.839          2.91  ok
  14  S     A       -3.00070           6.08       0.828          3.86  OUTLIER
