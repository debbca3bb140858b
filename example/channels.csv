channel,role,low,high,tolerance,drift_limit,repeat_limit
speed,set,0,80,0.2,,
alpha,set,-20,25,0.05,,
lift,measured,-500,500,1,0.5,2
drag,measured,-100,100,0.3,0.2,0.5
