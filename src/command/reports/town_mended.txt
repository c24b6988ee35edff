Summary
marks                 9
benchmarks            2
other junctions       0
observations          14
degrees of freedom    7
sigma of unit weight  0.71 mm, estimated from the residuals
outliers              0 standardized beyond 2.45

Blocks
block  interior marks  observations  outliers
r1c1                7            14         0

Heights
mark    height (m)  std error (mm)  role
Harbor     3.41200            0.00  benchmark
Mill       9.23057            0.70  block r1c1
Depot      6.04857            0.63  block r1c1
Church    17.55608            0.72  block r1c1
Bridge    21.30281            0.66  block r1c1
Ford      14.77222            0.79  block r1c1
School    38.41555            0.67  block r1c1
Tower     45.90354            0.61  block r1c1
Summit    61.87500            0.00  benchmark

Residuals
line  from    to      observed (m)  residual (mm)  redundancy  standardized  test
   2  Harbor  Mill         5.81910          -0.53       0.464         -0.81  ok
   3  Harbor  Depot        2.63630           0.27       0.337          0.61  ok
   4  Mill    Church       8.32660          -1.09       0.435         -1.90  ok
   5  Depot   Church      11.50650           1.01       0.505          1.38  ok
   6  Mill    Bridge      12.07120           1.04       0.626          1.20  ok
   7  Church  Bridge       3.74700          -0.27       0.372         -0.59  ok
   8  Depot   Ford         8.72430          -0.66       0.533         -0.78  ok
   9  Bridge  Ford        -6.53140           0.81       0.439          1.31  ok
  10  Bridge  School      17.11330          -0.56       0.528         -0.79  ok
  11  Ford    Tower       31.13070           0.62       0.597          0.68  ok
  12  School  Tower        7.48870          -0.71       0.425         -1.35  ok
  13  Bridge  Tower       24.60070           0.03       0.674          0.03  ok
  14  School  Summit      23.45890           0.55       0.591          0.68  ok
  15  Tower   Summit      15.97190          -0.44       0.473         -0.76  ok
