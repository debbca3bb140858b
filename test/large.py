#!/usr/bin/env python3
"""Runs a large campaign, with faults at known points, through the built program.

An argument sets the samples for each point. The plan has 1,000 points in one configuration, so
every point is looked for in every sample.
"""
import os
import subprocess
import sys

DWELL = int(sys.argv[1]) if len(sys.argv) > 1 else 300
RUNS, POINTS_PER_RUN, DRIFTED_RUN = 40, 25, 7
BALANCE = ["lift", "drag", "side", "roll", "pitch", "yaw"]


def write_campaign():
    """Writes the four files, and returns the status that each point should get."""
    expected, time = {}, 0
    with open("channels.csv", "w") as channels:
        channels.write("channel,role,low,high,tolerance,drift_limit,repeat_limit\n")
        channels.write("speed,set,0,80,0.2,,\nalpha,set,-20,30,0.05,,\n")
        channels.writelines(f"{name},measured,-500,500,1,0.5,2\n" for name in BALANCE)

    with open("plan.csv", "w") as plan, open("zeros.csv", "w") as zeros, open("samples.csv", "w") as samples:
        plan.write("point,configuration,speed,alpha\n")
        zeros.write(f"time,configuration,{','.join(BALANCE)}\n0,clean,0,0,0,0,0,0\n")
        samples.write(f"run,configuration,time,speed,alpha,{','.join(BALANCE)}\n")
        for run in range(RUNS):
            for alpha in range(POINTS_PER_RUN):
                name, speed = f"P{run}-{alpha}", 20 + run
                plan.write(f"{name},clean,{speed},{alpha}\n")

                # At the last angle, the lift keeps creeping, and is never steady for quite long
                # enough. That's the worst case for a search that rescans its window.
                creeps = alpha == POINTS_PER_RUN - 1
                expected[name] = "missing" if creeps else "doubtful" if run == DRIFTED_RUN else "accepted"
                for at in range(DWELL):
                    time += 1
                    noise = at * 7 % 11 / 100
                    lift = 4.1 * at / DWELL if creeps else 10 * alpha + noise
                    others = f",{noise:.3f}" * 5
                    samples.write(f"{run},clean,{time / 1000:.3f},{speed + noise:.3f},{alpha},{lift:.6f}{others}\n")

            time += 1
            zeros.write(f"{time / 1000:.3f},clean,{int(run >= DRIFTED_RUN)},0,0,0,0,0\n")

    return expected


expected = write_campaign()
options = f"--channels channels.csv --plan plan.csv --zeros zeros.csv --required-samples {DWELL // 2}"
finished = subprocess.run(
    [os.environ["PROGRAM"], *options.split(), "--max-gap", "0.001", "samples.csv"],
    capture_output=True,
    text=True,
)
assert finished.returncode == 1, finished.stderr

table, _totals, repeats = finished.stdout.split("\n\n")
assert {row.split()[0]: row.split()[2] for row in table.splitlines()[1:]} == expected
assert [row.split()[0] for row in repeats.splitlines()[1:]] == [
    name for name, status in expected.items() if status != "accepted"
]
