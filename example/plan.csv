point,configuration,speed,alpha,ignore_runs
C1,clean,30,0,
C2,clean,30,4,
C3,clean,30,8,
C4,clean,30,16,
C5,clean,30,0,
F1,flaps 20,30,0,
F2,flaps 20,30,4,
F3,flaps 20,45,8,
F4,flaps 20,45,12,
