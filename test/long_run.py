#!/usr/bin/env python3
"""Checks that approaches add little to the time, in one long run that gusts split into many stretches.

An argument sets the number of stretches.
"""
import sys

from timing import seconds_to_judge, write

STRETCHES = int(sys.argv[1]) if len(sys.argv) > 1 else 100_000


def seconds_for_point(alpha, approach, verdict):
    write("plan.csv", f"point,configuration,speed,alpha,approach\nP,clean,30,{alpha},{approach}\n")
    return seconds_to_judge(2, verdict)


write(
    "channels.csv",
    "channel,role,low,high,tolerance,drift_limit,repeat_limit\n"
    "speed,set,0,80,0.2,,\nalpha,set,-20,30,0.05,,\nlift,measured,-500,500,1,,2\n",
)
write("zeros.csv", "time,configuration\n0,clean\n1e9,clean\n")

# The angle rises to 12 at the very start, and falls back to it at the very end. The speed never moves.
gusts = ["12,240", "12,240", "12.3,245"] * STRETCHES
readings = ["8,160"] * 2 + gusts + ["16,200"] * 2 + ["12,170"] * 2
rows = (f"1,clean,{at + 1},30,{reading}\n" for at, reading in enumerate(readings))
write("samples.csv", f"run,configuration,time,speed,alpha,lift\n{''.join(rows)}")

# A point that was never on target costs little more than reading the files.
reading = seconds_for_point(20, "", "never on target")
VERDICTS = {
    "alpha rising": f"{3 * STRETCHES} s to {3 * STRETCHES + 1} s, 2 samples\n",
    "alpha falling": f"accepted  run 1, {3 * STRETCHES + 5} s to",
    "speed rising": "steady, but never with speed rising\n",
    "": "; alpha was rising in the first and falling in the second\n",
}
for approach, verdict in VERDICTS.items():
    seconds = seconds_for_point(12, approach, verdict)
    assert seconds < 12 * reading, f"reading took {reading:.1f} s, but '{approach}' took {seconds:.1f} s"
