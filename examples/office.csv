red,green,blue,X,Y,Z
0,0,0,0.152,0.160,0.166
32,0,0,0.666,0.425,0.190
64,0,0,2.772,1.511,0.289
96,0,0,6.946,3.663,0.484
128,0,0,13.510,7.048,0.792
160,0,0,22.719,11.796,1.224
192,0,0,34.789,18.020,1.789
224,0,0,49.911,25.817,2.498
255,0,0,67.629,34.953,3.329
0,32,0,0.635,1.126,0.327
0,64,0,2.530,4.916,0.958
0,96,0,6.194,12.245,2.180
0,128,0,11.863,23.581,4.069
0,160,0,19.717,39.290,6.687
0,192,0,29.909,59.675,10.085
0,224,0,42.572,85.000,14.306
0,255,0,57.305,114.467,19.217
0,0,32,0.339,0.235,1.151
0,0,64,1.139,0.555,5.366
0,0,96,2.765,1.205,13.927
0,0,128,5.364,2.245,27.614
0,0,160,9.055,3.721,47.057
0,0,192,13.943,5.676,72.798
0,0,224,20.117,8.146,105.314
0,0,255,27.402,11.060,143.683
