group,stop
west,Elm
west,Oak
east,Mill
east,Park
