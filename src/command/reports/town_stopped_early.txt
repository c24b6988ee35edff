Summary
marks                 9
benchmarks            2
other junctions       0
observations          13
degrees of freedom    6
sigma of unit weight  1.00 mm, as given (the residuals say 6.45 mm)
outliers              6 standardized beyond 3.29, the worst on line 13
rejected              1, stopped with more to reject
doubtful marks        0

Blocks
block  interior marks  observations  outliers
all                 7            13         6

Rejected
line  from  to      observed (m)  residual (mm)  standardized  suspects
   4  Mill  Church       8.82660        -504.47       -271.65  -

Heights
mark    height (m)  std error (mm)  role       doubt
Harbor     3.41200            0.00  benchmark  -
Mill       9.22865            1.09  block all  -
Depot      6.04656            0.91  block all  -
Church    17.55078            1.17  block all  -
Bridge    21.29658            0.95  block all  -
Ford      14.76994            1.13  block all  -
School    38.41540            0.95  block all  -
Tower     45.90748            0.86  block all  -
Summit    61.87500            0.00  benchmark  -

Residuals
line  from    to      observed (m)  residual (mm)  redundancy  standardized  test
   2  Harbor  Mill         5.81910          -2.45       0.336         -3.15  ok
   3  Harbor  Depot        2.63630          -1.74       0.305         -2.87  ok
   5  Depot   Church      11.50650          -2.29       0.438         -2.39  ok
   6  Mill    Bridge      12.07120          -3.27       0.448         -3.15  ok
   7  Church  Bridge       3.74700          -1.20       0.230         -2.39  ok
   8  Depot   Ford         8.72430          -0.93       0.533         -0.79  ok
   9  Bridge  Ford        -6.53140           4.76       0.439          5.51  OUTLIER
  10  Bridge  School      17.11330           5.53       0.525          5.54  OUTLIER
  11  Ford    Tower       31.13070           6.84       0.595          5.30  OUTLIER
  12  School  Tower        7.48870           3.37       0.425          4.54  OUTLIER
  13  Bridge  Tower       24.63130         -20.40       0.671        -15.75  OUTLIER
  14  School  Summit      23.45890           0.70       0.588          0.61  ok
  15  Tower   Summit      15.97190          -4.38       0.467         -5.41  OUTLIER
