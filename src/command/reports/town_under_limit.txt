Summary
marks                 9
benchmarks            2
other junctions       0
observations          14
degrees of freedom    7
sigma of unit weight  1.00 mm, as given (the residuals say 6.04 mm)
outliers              8 standardized beyond 3.29, the worst on line 13
rejected              0
doubtful marks        0

Blocks
block  interior marks  observations  outliers
all                 7            14         8

Rejected
line  from  to  observed (m)  residual (mm)  standardized  suspects

Heights
mark    height (m)  std error (mm)  role       doubt
Harbor     3.41200            0.00  benchmark  -
Mill       9.22749            0.98  block all  -
Depot      6.04704            0.89  block all  -
Church    17.55215            1.02  block all  -
Bridge    21.29700            0.94  block all  -
Ford      14.77031            1.11  block all  -
School    38.41562            0.95  block all  -
Tower     45.90768            0.86  block all  -
Summit    61.87500            0.00  benchmark  -

Residuals
line  from    to      observed (m)  residual (mm)  redundancy  standardized  test
   2  Harbor  Mill         5.81910          -3.61       0.464         -3.95  OUTLIER
   3  Harbor  Depot        2.63630          -1.26       0.337         -1.99  ok
   4  Mill    Church       8.32660          -1.94       0.435         -2.41  ok
   5  Depot   Church      11.50650          -1.39       0.505         -1.35  ok
   6  Mill    Bridge      12.07120          -1.70       0.626         -1.39  ok
   7  Church  Bridge       3.74700          -2.15       0.372         -3.36  OUTLIER
   8  Depot   Ford         8.72430          -1.02       0.533         -0.87  ok
   9  Bridge  Ford        -6.53140           4.72       0.439          5.46  OUTLIER
  10  Bridge  School      17.11330           5.33       0.528          5.32  OUTLIER
  11  Ford    Tower       31.13070           6.67       0.597          5.16  OUTLIER
  12  School  Tower        7.48870           3.36       0.425          4.52  OUTLIER
  13  Bridge  Tower       24.63130         -20.61       0.674        -15.87  OUTLIER
  14  School  Summit      23.45890           0.48       0.591          0.42  ok
  15  Tower   Summit      15.97190          -4.58       0.473         -5.64  OUTLIER
