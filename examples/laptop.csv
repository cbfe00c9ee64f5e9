red,green,blue,X,Y,Z
0,0,0,0.114,0.120,0.134
32,0,0,0.675,0.447,0.181
64,0,0,2.519,1.523,0.335
96,0,0,5.749,3.407,0.604
128,0,0,10.424,6.134,0.994
160,0,0,16.587,9.729,1.507
192,0,0,24.271,14.212,2.147
224,0,0,33.505,19.598,2.917
255,0,0,43.952,25.692,3.788
0,32,0,0.640,1.028,0.294
0,64,0,2.447,4.151,0.842
0,96,0,5.694,9.758,1.825
0,128,0,10.471,18.011,3.273
0,160,0,16.849,29.026,5.206
0,192,0,24.880,42.898,7.639
0,224,0,34.612,59.708,10.588
0,255,0,45.699,78.858,13.948
0,0,32,0.459,0.343,1.794
0,0,64,1.543,1.042,7.006
0,0,96,3.396,2.238,15.911
0,0,128,6.034,3.939,28.589
0,0,160,9.468,6.155,45.093
0,0,192,13.707,8.890,65.468
0,0,224,18.758,12.149,89.748
0,0,255,24.433,15.810,117.023
