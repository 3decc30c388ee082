Ashby,2,9
Birchley,-6,4
Cold Harbour,11,3
Dunmow,-3,-8
Elmstead,7,-5
Foxholes,-12,-1
Greenacre,4,2
Highfield,-2,14
Ivybridge,15,-9
Juniper Hill,-1,-3
