#!/usr/bin/env python3
"""Runs the built program on names that were made to share a hash that has no secret.

Each run should take a fraction of a second. Comparing the names in pairs would take minutes.
"""
import os
import shutil
import subprocess

NAMES = [f"stand-0000085113J7TijTEo{n}" for n in range(100_000)]

shutil.copytree(os.path.dirname(os.path.abspath(__file__)) + "/../example", "in")
with open("in/stands.csv", "a") as file:
    file.writelines(f"{name},valley,500,north\n" for name in NAMES)
with open("in/traps.csv", "a") as file:
    file.writelines(f"{name},2026-05-01,2026-05-07,1\n" for name in NAMES)

for report in ("flights", "traps"):
    output = subprocess.check_output([os.environ["PROGRAM"], report, "in"], text=True, timeout=30)
    assert set(NAMES) <= set(output.split()), f"{report} left out a stand"
