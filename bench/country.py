#!/usr/bin/env python3
"""Writes a whole country's files, for timing: country.py FOLDER [STANDS [STATIONS]] [--unusual]

By default that's 2,000,000 stands, 4,000 stations and 1,000,000 catches, which take 130 MB. With
--unusual, names are longer and have accents, text is quoted, and lines end in CR LF.
"""
import csv
import json
import math
import os
import random
import sys
from datetime import date, timedelta

UNUSUAL = "--unusual" in sys.argv
FOLDER, *COUNTS = [word for word in sys.argv[1:] if word != "--unusual"]
STANDS, STATIONS = [*map(int, COUNTS), *(2_000_000, 4_000)[len(COUNTS):]]
SEASON = [date(2026, 1, 1) + timedelta(n) for n in range(365)]
MEASURED_DAYS, FORECAST_DAYS = 230, 10
FORESTS = ["Šumava", "Großer Arber", "Åsnes", "Białowieża, north", "Harz", "Forêt de la Joux"]
rng = random.Random(1)


def write(name, header, rows):
    style = {"quoting": csv.QUOTE_NONNUMERIC} if UNUSUAL else {"lineterminator": "\n"}
    with open(f"{FOLDER}/{name}", "w", newline="", encoding="utf-8") as file:
        writer = csv.writer(file, **style)
        writer.writerow(header.split())
        writer.writerows(rows)


def usual(elevation, day):
    return 12 - elevation * 0.006 - 10 * math.cos(2 * math.pi * (day - 18) / 365)


def readings(station, elevation):
    gaps = set()
    for start in rng.sample(range(MEASURED_DAYS), rng.randrange(5)):
        gaps.update(range(start, min(start + rng.choice([1, 1, 2, 3, 6]), MEASURED_DAYS)))
    swing = 0
    for day in range(MEASURED_DAYS + FORECAST_DAYS):
        swing = 0.7 * swing + rng.gauss(0, 2.2)
        mean = usual(elevation, day) + swing
        if day not in gaps:
            yield (station, SEASON[day], round(mean, 1), round(mean + rng.uniform(2, 9), 1),
                   "true" if day >= MEASURED_DAYS else "")


def main():
    os.makedirs(FOLDER, exist_ok=True)
    with open(os.path.dirname(os.path.abspath(__file__)) + "/../example/thresholds.json") as file:
        thresholds = json.load(file)
    thresholds["season"] = {"first_day": str(SEASON[0]), "last_day": str(SEASON[-1])}
    thresholds["winter_rest"]["latest"] = "2026-09-30"
    with open(f"{FOLDER}/thresholds.json", "w") as file:
        json.dump(thresholds, file)

    stations = [(f"{rng.choice(FORESTS)} {n}" if UNUSUAL else f"W{n:05}", rng.randrange(150, 1300))
                for n in range(STATIONS)]
    exposures = list(thresholds["terrain"]["exposures"])
    shares = [rng.lognormvariate(0, 1.2) for _ in stations]
    stands = [(f"{rng.choice(FORESTS)} {n}" if UNUSUAL else f"F{rng.randrange(400):03}-{n}", station,
               elevation + rng.randrange(-150, 700), rng.choice(exposures))
              for n, (station, elevation) in enumerate(rng.choices(stations, shares, k=STANDS))]
    trapped = rng.sample(stands, STANDS // 40)

    write("stations.csv", "station elevation", stations)
    write("stands.csv", "stand station elevation exposure", stands)
    write("weather.csv", "station date mean max estimated",
          (row for station in stations for row in readings(*station)))
    write("normals.csv", "station month mean max", (
        (station, month, round(mean, 1), round(mean + 5.5, 1)) for station, elevation in stations
        for month in range(1, 13) for mean in [usual(elevation, month * 30.4 - 16)]))
    write("traps.csv", "stand first_day last_day beetles", (
        (stand[0], day, day + timedelta(6), int(rng.lognormvariate(5, 1.5)))
        for day in SEASON[89:229:7] for stand in trapped))


main()
