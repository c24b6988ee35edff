Summary
marks                 9
benchmarks            2
other junctions       2
observations          13
degrees of freedom    6
sigma of unit weight  1.00 mm, as given (the residuals say 0.77 mm)
outliers              0 standardized beyond 3.29
rejected              1
doubtful marks        0

Blocks
block  interior marks  observations  outliers
west                3             7         0
east                2             5         0

Rejected
line  from    to     observed (m)  residual (mm)  standardized  suspects
  13  Bridge  Tower      24.63130         -30.56        -15.87  -

Heights
mark    height (m)  std error (mm)  role        doubt
Harbor     3.41200            0.00  benchmark   -
Mill       9.23057            1.00  block west  -
Depot      6.04857            0.90  block west  -
Church    17.55608            1.05  block west  -
Bridge    21.30281            1.00  junction    -
Ford      14.77222            1.12  junction    -
School    38.41555            0.95  block east  -
Tower     45.90355            0.90  block east  -
Summit    61.87500            0.00  benchmark   -

Residuals
line  from    to      observed (m)  residual (mm)  redundancy  standardized  test
   2  Harbor  Mill         5.81910          -0.53       0.443         -0.59  ok
   3  Harbor  Depot        2.63630           0.27       0.329          0.43  ok
   4  Mill    Church       8.32660          -1.09       0.433         -1.35  ok
   5  Depot   Church      11.50650           1.01       0.494          0.99  ok
   6  Mill    Bridge      12.07120           1.04       0.614          0.85  ok
   7  Church  Bridge       3.74700          -0.27       0.360         -0.43  ok
   8  Depot   Ford         8.72430          -0.66       0.533         -0.56  ok
   9  Bridge  Ford        -6.53140           0.81       0.403          0.98  ok
  10  Bridge  School      17.11330          -0.56       0.456         -0.60  ok
  11  Ford    Tower       31.13070           0.63       0.545          0.51  ok
  12  School  Tower        7.48870          -0.71       0.374         -1.01  ok
  14  School  Summit      23.45890           0.55       0.591          0.48  ok
  15  Tower   Summit      15.97190          -0.45       0.424         -0.58  ok
