time,configuration,lift,drag
0,clean,0.1,0.02
300,clean,0.3,0.05
900,flaps 20,-4.1,0.11
1100,flaps 20,-4.0,0.08
1300,flaps 20,-3.1,0.12
