temp_c,rh
20,30
23,30
26,30
26,55
24.5,60
22,60
20,60
