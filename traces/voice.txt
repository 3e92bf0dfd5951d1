# time (us)  size (bytes)
0      200
20000  200
59000  200
60000  200
80000  200
