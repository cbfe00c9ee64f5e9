red,green,blue,X,Y,Z
0,0,0,0.067,0.070,0.076
32,0,0,0.778,0.405,0.076
64,0,0,3.334,1.608,0.076
96,0,0,8.040,3.822,0.076
128,0,0,15.082,7.136,0.076
160,0,0,24.599,11.615,0.076
192,0,0,36.705,17.312,0.076
224,0,0,51.497,24.272,0.076
255,0,0,68.467,32.259,0.076
0,32,0,0.457,1.086,0.143
0,64,0,1.860,4.739,0.381
0,96,0,4.442,11.463,0.819
0,128,0,8.306,21.524,1.475
0,160,0,13.528,35.121,2.362
0,192,0,20.171,52.418,3.490
0,224,0,28.288,73.552,4.869
0,255,0,37.600,97.800,6.450
0,0,32,0.349,0.175,1.595
0,0,64,1.363,0.552,7.056
0,0,96,3.229,1.245,17.107
0,0,128,6.022,2.283,32.147
0,0,160,9.797,3.686,52.474
0,0,192,14.598,5.470,78.330
0,0,224,20.465,7.650,109.924
0,0,255,27.196,10.152,146.171
