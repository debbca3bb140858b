#!/usr/bin/env python3
"""Checks that a model with many pressure taps is judged quickly, wherever they're listed."""
from timing import seconds_to_judge, write

SPEEDS, ANGLES, DWELL = range(20, 60), range(25), 20
SPEED, ALPHA = "speed,set,0,80,0.2,,\n", "alpha,set,-20,30,0.05,,\n"
TAPS = [f"tap{at}" for at in range(300)]
MEASURED = "".join(f"{tap},measured,-500,500,1,,2\n" for tap in TAPS)
CONDITIONS = [(speed, alpha) for speed in SPEEDS for alpha in ANGLES]


def seconds_for_plan(channels, conditions, totals):
    write("channels.csv", "channel,role,low,high,tolerance,drift_limit,repeat_limit\n" + channels)
    points = "".join(f"P{at},clean,{speed},{alpha}\n" for at, (speed, alpha) in enumerate(conditions))
    write("plan.csv", "point,configuration,speed,alpha\n" + points)
    return seconds_to_judge(DWELL, f"\n{totals}\n")


write("zeros.csv", "time,configuration\n0,clean\n1e9,clean\n")
dwells = [condition for condition in CONDITIONS for _ in range(DWELL)]
rows = (f"1,clean,{at + 1},{speed},{alpha}{',0.12' * len(TAPS)}\n" for at, (speed, alpha) in enumerate(dwells))
write("samples.csv", f"run,configuration,time,speed,alpha,{','.join(TAPS)}\n{''.join(rows)}")

# Judging one point costs little more than reading the files. A point that's missing is looked for
# twice, the second time to say why.
reading = seconds_for_plan(SPEED + ALPHA + MEASURED, CONDITIONS[:1], "1 accepted, 0 doubtful, 0 missing.")
ORDERS = {
    "first": SPEED + ALPHA + MEASURED,
    "last": MEASURED + SPEED + ALPHA,
    "apart": SPEED + MEASURED + ALPHA,
}
PLANS = {
    "1000 accepted, 0 doubtful, 0 missing.": CONDITIONS,
    "0 accepted, 0 doubtful, 1000 missing.": [(speed, alpha + 0.5) for speed, alpha in CONDITIONS],
}
slow = []
for order, channels in ORDERS.items():
    for totals, conditions in PLANS.items():
        seconds = seconds_for_plan(channels, conditions, totals)
        if seconds > 12 * reading:
            slow.append(f"{seconds:.1f} s with the set channels {order}: {totals}")

assert not slow, f"reading took {reading:.1f} s, but judging took {slow}"
