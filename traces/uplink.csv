# time (us), size (bytes)
0,1500
100,1500
205,1500
10000,64
20000,1500
20101,1500
20206,1500
