mark,block
Mill,west
Church,west
Depot,west
Bridge,
Ford,
School,east
Tower,east
