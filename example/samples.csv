run,configuration,time,speed,alpha,lift,drag
1,clean,100,29.90,-0.00,35.8,6.03
1,clean,101,29.98,0.02,41.7,6.16
1,clean,102,29.93,0.00,42.2,6.06
1,clean,103,29.91,-0.01,41.7,6.19
1,clean,104,30.07,0.01,42.3,6.04
1,clean,105,30.03,0.01,41.8,6.17
1,clean,106,29.90,0.00,42.3,6.13
1,clean,107,29.92,4.00,125.0,8.32
1,clean,108,30.09,4.00,131.3,8.36
1,clean,109,30.02,4.02,131.3,8.47
1,clean,110,29.98,4.00,131.0,8.39
1,clean,111,29.95,4.01,130.7,8.31
1,clean,112,30.03,3.99,130.6,8.41
1,clean,113,29.96,4.02,131.0,8.34
1,clean,114,29.93,8.01,211.9,14.16
1,clean,115,30.06,7.99,217.9,14.21
1,clean,116,29.90,7.98,218.3,14.15
1,clean,117,30.03,7.99,218.2,14.17
1,clean,118,29.99,7.98,217.7,14.24
1,clean,119,30.11,8.01,218.3,14.29
1,clean,120,29.95,8.02,217.6,14.26
1,clean,121,30.11,16.00,257.4,48.06
1,clean,122,29.93,16.00,261.3,47.93
1,clean,123,30.11,15.99,262.9,47.90
1,clean,124,29.92,16.01,256.8,47.97
1,clean,125,29.90,16.02,261.2,47.98
1,clean,126,29.89,15.98,259.7,47.93
1,clean,127,29.92,15.98,268.2,48.00
2,clean,200,30.12,7.98,206.8,14.11
2,clean,201,29.98,8.02,213.2,14.10
2,clean,202,29.98,7.98,212.8,14.08
2,clean,203,30.09,8.01,212.8,14.10
2,clean,204,29.94,7.99,212.6,14.04
2,clean,205,30.09,7.99,212.8,14.01
2,clean,206,30.02,8.02,213.3,14.08
2,clean,207,30.04,0.01,36.7,6.25
2,clean,208,29.90,-0.01,42.4,6.27
2,clean,209,30.10,-0.01,42.7,6.23
2,clean,210,30.03,0.01,42.6,6.21
2,clean,211,30.04,-0.01,42.5,6.28
2,clean,212,29.90,0.02,42.8,6.29
2,clean,213,29.89,0.02,42.5,6.13
3,flaps 20,1000,30.04,-0.02,142.4,15.23
3,flaps 20,1001,30.02,0.01,148.1,15.39
3,flaps 20,1002,29.88,0.02,147.8,15.20
3,flaps 20,1003,29.91,0.01,148.3,15.36
3,flaps 20,1004,30.01,0.02,148.3,15.24
3,flaps 20,1005,29.96,0.02,148.1,15.35
3,flaps 20,1006,30.01,-0.02,148.0,15.21
3,flaps 20,1007,45.00,8.01,500.0,61.02
3,flaps 20,1008,44.97,8.01,500.0,61.00
3,flaps 20,1009,45.08,8.01,500.0,60.92
3,flaps 20,1010,44.97,8.01,500.0,60.96
3,flaps 20,1011,45.00,8.02,500.0,60.92
3,flaps 20,1012,45.03,8.02,500.0,61.00
4,flaps 20,1200,30.09,4.01,229.9,20.81
4,flaps 20,1201,29.93,3.99,236.3,20.97
4,flaps 20,1202,30.07,3.99,235.9,20.97
4,flaps 20,1203,29.92,4.00,235.7,20.87
4,flaps 20,1204,30.10,4.01,236.0,20.80
4,flaps 20,1205,30.01,4.00,235.8,20.94
4,flaps 20,1206,29.90,3.99,236.0,20.97
