run,stop,on,off
0700,Elm,5,0
0700,Oak,3,2
0700,Mill,0,4
0700,Park,0,2
0730,Elm,4,0
0730,Oak,2,1
0730,Mill,1,2
0730,Park,0,3
0800,Park,4,0
0800,Mill,2,1
0800,Oak,0,2
0800,Elm,0,3
0830,Elm,9,0
0830,Oak,4,0
0830,Mill,0,0
0830,Park,0,2
