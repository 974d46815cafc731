temp_c,g_per_kg
-40,0.117
-39,0.130
-38,0.144
-37,0.159
-36,0.176
-35,0.195
-34,0.215
-33,0.237
-32,0.261
-31,0.287
-30,0.316
-29,0.347
-28,0.381
-27,0.417
-26,0.457
-25,0.501
-24,0.548
-23,0.599
-22,0.654
-21,0.713
-20,0.778
-19,0.847
-18,0.923
-17,1.004
-16,1.091
-15,1.186
-14,1.287
-13,1.396
-12,1.514
-11,1.640
-10,1.775
-9,1.921
-8,2.077
-7,2.244
-6,2.423
-5,2.615
-4,2.820
-3,3.039
-2,3.274
-1,3.525
0,3.792
1,4.078
2,4.383
3,4.708
4,5.054
5,5.423
6,5.816
7,6.234
8,6.678
9,7.151
10,7.654
11,8.188
12,8.755
13,9.357
14,9.996
15,10.674
16,11.393
17,12.155
18,12.963
19,13.819
20,14.726
21,15.686
22,16.702
23,17.777
24,18.915
25,20.118
26,21.391
27,22.737
28,24.160
29,25.664
30,27.253
31,28.933
32,30.707
33,32.582
34,34.562
35,36.654
36,38.864
37,41.197
38,43.662
39,46.266
40,49.016
41,51.920
42,54.989
43,58.232
44,61.658
45,65.278
46,69.106
47,73.153
48,77.433
49,81.960
50,86.751
51,91.823
52,97.195
53,102.885
54,108.918
55,115.315
56,122.104
57,129.313
58,136.973
59,145.117
60,153.785
