#!/usr/bin/env python3
"""Times each report, and checks that all the builds print the same: measure.py FOLDER PROGRAM...

The builds take turns, and print to /dev/null. It gives their median times and peak memory.
"""
import hashlib
import os
import statistics
import subprocess
import sys
import time

folder, *programs = sys.argv[1:]


def digest(command):
    with subprocess.Popen(command, stdout=subprocess.PIPE) as process:
        return hashlib.file_digest(process.stdout, "sha1").digest(), process.wait()


def run(command):
    start = time.perf_counter()
    process = subprocess.Popen(command, stdout=subprocess.DEVNULL)
    kilobytes = os.wait4(process.pid, 0)[2].ru_maxrss
    return (time.perf_counter() - start) * 1000, kilobytes / 1024


def measure(commands):
    rounds, end = [], time.monotonic() + 3
    while len(rounds) < 31 and time.monotonic() < end:
        rounds.append([run(command) for command in commands])
    return ["{:9.1f} ms {:5.0f} MB".format(*map(statistics.median, zip(*runs)))
            for runs in zip(*rounds)]


for report in (["flights"], ["traps"], ["inspect", "--on", "2026-08-19"]):
    for style in ([], ["--csv"]):
        commands = [[program, *report, folder, *style] for program in programs]
        assert len(set(map(digest, commands))) == 1, f"the builds disagree on {report + style}"
        print(" ".join(report[:1] + style).ljust(14), *measure(commands), flush=True)
