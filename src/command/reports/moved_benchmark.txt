Summary
marks                    5
benchmarks               3
other junctions          0
observations             5
degrees of freedom       3
sigma of unit weight     1.00 mm, as given (the residuals say 0.30 mm)
outliers                 0 standardized beyond 3.29
rejected                 2
doubtful marks           1
listed but not observed  Far

Blocks
block  interior marks  observations  outliers
all                 2             5         0

Rejected
line  from  to  observed (m)  residual (mm)  standardized  suspects
   2  Old   M        1.06030         -59.98        -44.52  -
   3  Old   N        2.05980         -59.99        -42.24  -

Heights
mark  height (m)  std error (mm)  role       doubt
Old     12.00000            0.00  benchmark  DOUBTFUL
M       13.00032            0.69  block all  -
N       13.99981            0.72  block all  -
A       10.00000            0.00  benchmark  -
Z       18.00000            0.00  benchmark  -

Residuals
line  from  to  observed (m)  residual (mm)  redundancy  standardized  test
   4  A     M        3.00020           0.12       0.517          0.17  ok
   5  M     N        0.99960          -0.11       0.414         -0.18  ok
   6  N     Z        4.00050          -0.31       0.569         -0.38  ok
   7  A     N        4.00010          -0.29       0.741         -0.24  ok
   8  M     Z        4.99920           0.48       0.759          0.39  ok
