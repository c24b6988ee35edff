Summary
marks                 9
benchmarks            2
other junctions       0
observations          12
degrees of freedom    5
sigma of unit weight  0.58 mm, estimated from the residuals
outliers              0 standardized beyond 2.18
rejected              2
doubtful marks        0

Blocks
block  interior marks  observations  outliers
all                 7            12         0

Rejected
line  from    to      observed (m)  residual (mm)  standardized  suspects
   4  Mill    Church       8.82660        -502.52         -2.64  -
  13  Bridge  Tower       24.63130         -30.39         -2.44  -

Heights
mark    height (m)  std error (mm)  role       doubt
Harbor     3.41200            0.00  benchmark  -
Mill       9.23120            0.64  block all  -
Depot      6.04830            0.54  block all  -
Church    17.55528            0.70  block all  -
Bridge    21.30254            0.60  block all  -
Ford      14.77199            0.66  block all  -
School    38.41543            0.55  block all  -
Tower     45.90345            0.52  block all  -
Summit    61.87500            0.00  benchmark  -

Residuals
line  from    to      observed (m)  residual (mm)  redundancy  standardized  test
   2  Harbor  Mill         5.81910           0.10       0.322          0.23  ok
   3  Harbor  Depot        2.63630           0.00       0.295         -0.01  ok
   5  Depot   Church      11.50650           0.49       0.423          0.88  ok
   6  Mill    Bridge      12.07120           0.14       0.429          0.23  ok
   7  Church  Bridge       3.74700           0.25       0.222          0.88  ok
   8  Depot   Ford         8.72430          -0.60       0.532         -0.88  ok
   9  Bridge  Ford        -6.53140           0.86       0.403          1.78  ok
  10  Bridge  School      17.11330          -0.41       0.450         -0.76  ok
  11  Ford    Tower       31.13070           0.76       0.542          1.06  ok
  12  School  Tower        7.48870          -0.68       0.374         -1.67  ok
  14  School  Summit      23.45890           0.67       0.588          1.02  ok
  15  Tower   Summit      15.97190          -0.35       0.421         -0.78  ok
