mark,x,y
Mill,1200,2900
Church,2300,2100
Depot,1100,600
Bridge,3300,2500
Ford,3500,900
School,5000,3000
Tower,5600,1900
