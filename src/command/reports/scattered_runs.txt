Summary
marks                 8
benchmarks            2
other junctions       1
observations          16
degrees of freedom    10
sigma of unit weight  1.00 mm, as given (the residuals say 0.43 mm)
outliers              0 standardized beyond 3.29
rejected              1
doubtful marks        4

Blocks
block  interior marks  observations  outliers
west                3            10         0
east                2             5         0

Rejected
line  from  to  observed (m)  residual (mm)  standardized  suspects
   7  Q     R        1.20010         -59.57        -37.06  5-6, 8, 13-16

Heights
mark  height (m)  std error (mm)  role        doubt
A       10.00000            0.00  benchmark   -
N       11.99995            0.50  block west  -
B       15.00000            0.00  benchmark   -
P       12.99955            0.87  block west  DOUBTFUL
Q       12.55950            1.12  junction    DOUBTFUL
R       13.70003            0.58  block east  DOUBTFUL
S       12.85950            1.32  block east  DOUBTFUL
T       12.69985            0.87  block west  -

Residuals
line  from  to  observed (m)  residual (mm)  redundancy  standardized  test
   2  A     N        2.00020          -0.25       0.750         -0.29  ok
   3  N     B        2.99970           0.35       0.750          0.40  ok
   4  A     B        5.00040          -0.40       1.000         -0.28  ok
   5  N     P        1.00030          -0.70       0.500         -0.99  ok
   6  P     Q       -0.44020           0.15       0.500          0.21  ok
   8  R     B        1.29960           0.37       0.667          0.45  ok
   9  Q     S        0.30020          -0.20       0.500         -0.28  ok
  10  N     T        0.70010          -0.20       0.500         -0.28  ok
  11  N     A       -1.99960          -0.35       0.750         -0.40  ok
  12  B     N       -3.00030           0.25       0.750          0.29  ok
  13  P     N       -0.99890          -0.70       0.500         -0.99  ok
  14  Q     P        0.43990           0.15       0.500          0.21  ok
  15  B     R       -1.30010           0.13       0.667          0.16  ok
  16  R     B        1.30020          -0.23       0.667         -0.29  ok
  17  S     Q       -0.29980          -0.20       0.500         -0.28  ok
  18  T     N       -0.69970          -0.20       0.500         -0.28  ok
