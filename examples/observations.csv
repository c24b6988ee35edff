from,to,difference,length
Harbor,Mill,5.8191,1.8
Harbor,Depot,2.6363,1.2
Mill,Church,8.3266,1.5
Depot,Church,11.5065,2.1
Mill,Bridge,12.0712,2.4
Church,Bridge,3.7470,1.1
Depot,Ford,8.7243,2.6
Bridge,Ford,-6.5314,1.7
Bridge,School,17.1133,1.9
Ford,Tower,31.1307,2.8
School,Tower,7.4887,1.3
Bridge,Tower,24.6313,2.5
School,Summit,23.4589,2.2
Tower,Summit,15.9719,1.4
