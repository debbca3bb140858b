#!/usr/bin/env python3
"""Checks that a model with many pressure taps is judged quickly, wherever they're listed.

It compares the processor time of runs of the built program, so a slow machine doesn't matter.
"""
import os
import resource
import subprocess

SPEEDS, ANGLES, DWELL = range(20, 60), range(25), 20
SPEED, ALPHA = "speed,set,0,80,0.2,,\n", "alpha,set,-20,30,0.05,,\n"
TAPS = [f"tap{at}" for at in range(300)]
MEASURED = "".join(f"{tap},measured,-500,500,1,,2\n" for tap in TAPS)
CONDITIONS = [(speed, alpha) for speed in SPEEDS for alpha in ANGLES]


def write(name, text):
    with open(name, "w") as file:
        file.write(text)


def seconds_to_judge(channels, conditions, totals):
    write("channels.csv", "channel,role,low,high,tolerance,drift_limit,repeat_limit\n" + channels)
    points = "".join(f"P{at},clean,{speed},{alpha}\n" for at, (speed, alpha) in enumerate(conditions))
    write("plan.csv", "point,configuration,speed,alpha\n" + points)

    options = f"--channels channels.csv --plan plan.csv --zeros zeros.csv --required-samples {DWELL}"
    before = resource.getrusage(resource.RUSAGE_CHILDREN).ru_utime
    finished = subprocess.run(
        [os.environ["PROGRAM"], *options.split(), "--max-gap", "1", "samples.csv"],
        capture_output=True,
        text=True,
    )
    assert f"\n{totals}\n" in finished.stdout, finished.stderr
    return resource.getrusage(resource.RUSAGE_CHILDREN).ru_utime - before


write("zeros.csv", "time,configuration\n0,clean\n1e9,clean\n")
dwells = [condition for condition in CONDITIONS for _ in range(DWELL)]
rows = (f"1,clean,{at + 1},{speed},{alpha}{',0.12' * len(TAPS)}\n" for at, (speed, alpha) in enumerate(dwells))
write("samples.csv", f"run,configuration,time,speed,alpha,{','.join(TAPS)}\n{''.join(rows)}")

totals = "1000 accepted, 0 doubtful, 0 missing."
first = seconds_to_judge(SPEED + ALPHA + MEASURED, CONDITIONS, totals)
last = seconds_to_judge(MEASURED + SPEED + ALPHA, CONDITIONS, totals)
assert last < 4 * first, f"{last:.1f} s with the set channels last, and {first:.1f} s with them first"
