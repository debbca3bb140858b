"""Helpers for the scripts that time the built program.

They compare the processor time of its runs with each other, so a slow machine doesn't matter.
"""
import os
import resource
import subprocess


def write(name, text):
    with open(name, "w") as file:
        file.write(text)


def seconds_to_judge(required_samples, expected):
    """Judges the four files in the working folder, and checks that the report has the expected text."""
    options = f"--channels channels.csv --plan plan.csv --zeros zeros.csv --required-samples {required_samples}"
    before = resource.getrusage(resource.RUSAGE_CHILDREN).ru_utime
    finished = subprocess.run(
        [os.environ["PROGRAM"], *options.split(), "--max-gap", "1", "samples.csv"],
        capture_output=True,
        text=True,
    )
    assert expected in finished.stdout, finished.stderr or finished.stdout[:500]
    return resource.getrusage(resource.RUSAGE_CHILDREN).ru_utime - before
