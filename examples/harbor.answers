# From the designer of Harbor Lights.
catch: fish=1 bonus=0 storm=no => 1
catch: fish=0 bonus=1 storm=yes => 2
catch: fish=1 bonus=0 storm=yes => 2

market: crabs=0 eels=0 debt=1 => 0
market: crabs=0 eels=1 debt=0 => 0
market: crabs=1 eels=1 debt=0 => 1
market: crabs=0 eels=0 debt=3 => 0

festival: points=1 lanterns=2 => 3
