#!/usr/bin/env python3
"""Times each report, and checks that all the builds print the same: measure.py FOLDER PROGRAM...

It gives the median of up to 21 runs that print to /dev/null, and their peak memory.
"""
import hashlib
import os
import statistics
import subprocess
import sys
import time

folder, *programs = sys.argv[1:]


def digest(command):
    with subprocess.Popen(command, stdout=subprocess.PIPE) as process:
        return hashlib.file_digest(process.stdout, "sha1").digest(), process.wait()


def measure(command):
    seconds, kilobytes = [], []
    while len(seconds) < 21 and sum(seconds) < 3:
        start = time.perf_counter()
        process = subprocess.Popen(command, stdout=subprocess.DEVNULL)
        kilobytes.append(os.wait4(process.pid, 0)[2].ru_maxrss)
        seconds.append(time.perf_counter() - start)
    return f"{statistics.median(seconds) * 1000:9.1f} ms {statistics.median(kilobytes) / 1024:5.0f} MB"


for report in (["flights"], ["traps"], ["inspect", "--on", "2026-08-19"]):
    for style in ([], ["--csv"]):
        commands = [[program, *report, folder, *style] for program in programs]
        assert len(set(map(digest, commands))) == 1, f"the builds disagree on {report + style}"
        print(" ".join(report[:1] + style).ljust(14), *map(measure, commands), flush=True)
