#!/usr/bin/env python3
"""Runs the built program on thousands of stands, and checks every row of `flights` and `inspect`.

The other tests run vector code a lane at a time, so this is what checks the real instructions. Its
model follows README.md, and covers reading the files and filling in the weather too.

With a number of stands and of stations as arguments, it only writes the files, for timing by hand.
"""
import csv
import json
import math
import os
import random
import subprocess
import sys
from datetime import date, timedelta
from fractions import Fraction

# Temperatures are in tenths of a degree here.
FIRST, LAST, MEASURED_UNTIL = date(2028, 1, 1), date(2028, 12, 31), date(2028, 8, 10)
SEASON = [FIRST + timedelta(n) for n in range(366)]
EARLIEST_REST, LATEST_REST = date(2028, 8, 1), date(2028, 10, 5)
NEEDS = {"egg": 520, "larva": 2040, "pupa": 580, "young_adult": 2380}
SUN = {"north": -5, "east": 10, "flat": 12, "west": 15, "south": 30}
FLIGHT, SPRING, BASE, CEILING, COLD, COLD_DAYS, GAP, MARGIN = 165, 500, 83, 240, 100, 4, 3, 7
SPREAD = 25
THRESHOLDS = {
    "season": {"first_day": str(FIRST), "last_day": str(LAST)},
    "flight": {"temperature": FLIGHT / 10, "spring_degree_days": SPRING / 10},
    "growth": {"base": BASE / 10, "ceiling": CEILING / 10,
               "degree_days": {stage: need / 10 for stage, need in NEEDS.items()}},
    "winter_rest": {"earliest": str(EARLIEST_REST), "latest": str(LATEST_REST),
                    "temperature": COLD / 10, "cold_days": COLD_DAYS},
    "terrain": {"cooling_per_100_m": 0.65,
                "exposures": {name: sun / 10 for name, sun in SUN.items()}},
    "traps": {"swarm_per_week": 500, "flight_days": 21},
    "longest_gap_days": GAP,
    "removal_margin_days": MARGIN,
}
rng = random.Random(1)


def make_station():
    elevation = rng.randrange(200, 1200)

    def usual(day):
        turn = 2 * math.pi * ((day - FIRST).days - 18) / 366
        return round(130 - elevation * 0.06 - 100 * math.cos(turn))

    normals = {m: (usual(date(2028, m, 15)), usual(date(2028, m, 15)) + 60) for m in range(1, 13)}
    means, highs, swing = {}, {}, 0
    gaps_from = FIRST + timedelta(rng.randrange(300))
    for day in SEASON[:SEASON.index(MEASURED_UNTIL) + 1]:
        swing = round(0.7 * swing + rng.gauss(0, 22))
        if day < gaps_from or rng.random() < 0.6:
            means[day] = usual(day) + swing
        if day < gaps_from or rng.random() < 0.6:
            highs[day] = usual(day) + swing + rng.randrange(90)
    return {"elevation": elevation, "normals": normals, "means": means, "highs": highs}


def write_files(stations, stands):
    def write(name, header, rows):
        with open(name, "w", newline="") as file:
            csv.writer(file).writerows([header.split(), *rows])

    def degrees(tenths):
        return "" if tenths is None else tenths / 10

    with open("thresholds.json", "w") as file:
        json.dump(THRESHOLDS, file)
    write("stations.csv", "station elevation", [(n, s["elevation"]) for n, s in stations.items()])
    write("stands.csv", "stand station elevation exposure", stands)
    write("normals.csv", "station month mean max", [
        (name, month, *map(degrees, pair))
        for name, s in stations.items() for month, pair in s["normals"].items()])
    write("weather.csv", "station date mean max", [
        (name, day, degrees(s["means"].get(day)), degrees(s["highs"].get(day)))
        for day in SEASON for name, s in stations.items() if day in s["means"] or day in s["highs"]])
    write("traps.csv", "stand first_day last_day beetles", [
        (stand[0], day, day + timedelta(6), rng.randrange(900))
        for stand in stands[::20] for day in SEASON[91:231:7]])


def nearest(value):
    return math.floor(value + Fraction(1, 2))


def fill(known, normals, day):
    if day in known:
        return known[day]
    before = max((d for d in known if d < day), default=None)
    after = min((d for d in known if d > day), default=None)
    if not (before and after and (after - before).days - 1 <= GAP):
        known = {date(y, m, 15): normals[m] for y in (2027, 2028, 2029) for m in normals}
        before, after = max(d for d in known if d <= day), min(d for d in known if d > day)
    share = Fraction((day - before).days, (after - before).days)
    return nearest(known[before] + (known[after] - known[before]) * share)


def season_at(station):
    """Returns each day's mean and maximum, and the first day that was filled in."""
    means, highs = station["means"], station["highs"]
    days = []
    for day in SEASON:
        mean = fill(means, {m: pair[0] for m, pair in station["normals"].items()}, day)
        high = fill(highs, {m: pair[1] for m, pair in station["normals"].items()}, day)
        if mean > high:
            mean, high = (mean, mean) if day in means else (high, high)
        days.append((day, mean, high))
    return days, next(day for day in SEASON if day not in means or day not in highs)


def moved(station, days, change):
    """Returns the days with `change` added to all that wasn't measured."""
    result = []
    for day, mean, high in days:
        mean += 0 if day in station["means"] else change
        high += 0 if day in station["highs"] else change
        if mean > high:
            mean, high = (mean, mean) if day in station["means"] else (high, high)
        result.append((day, mean, high))
    return result


def follow(days, air, sun):
    """Returns each (day, brood, stage) at which a stage begins, and the first day of rest."""
    stages = [*NEEDS, "ready to fly"]
    diary, rest, cold_days = [(date.min, 0, "young_adult")], None, 0
    needed = SPRING
    for day, mean, high in days:
        cold_days = cold_days + 1 if day >= EARLIEST_REST and mean + air < COLD else 0
        if not rest and (cold_days == COLD_DAYS or day == LATEST_REST):
            rest = day
        _, brood, stage = diary[-1]
        if stage == "ready to fly":
            if not rest and high + air >= FLIGHT:
                diary.append((day, brood + 1, "egg"))
                needed = NEEDS["egg"]
        else:
            needed -= max(min(mean + air + sun, CEILING) - BASE, 0)
            if needed <= 0:
                stage = stages[stages.index(stage) + 1]
                diary.append((day, brood, stage))
                needed += NEEDS.get(stage, 0)
    return diary, rest


def flight_rows(name, diary, rest, filled):
    rows = [(name, brood, day, day >= filled) for day, brood, stage in diary if stage == "egg"]
    return rows or [(name, "", "none", rest >= filled)]


def inspection_row(today, name, diary, rest, filled):
    _, brood, stage = [entry for entry in diary if entry[0] < today][-1]
    ready = next((day for day, b, s in diary if (b, s) == (brood, "ready to fly")), date.max)
    start = (name, brood, stage.replace("_", " "), today > filled)
    if ready >= rest or today > rest:
        return (*start, "none", rest >= filled, "")
    deadline = ready - timedelta(MARGIN)
    return (*start, deadline, ready >= filled or today > filled, (deadline - today).days)


def flight_range_rows(outlook, warm, cool):
    expected, early, late = ({brood: day for day, brood, stage in diary if stage == "egg"}
                             for diary in (outlook[1], warm[0], cool[0]))
    name, _, rest, filled = outlook
    rows = [(name, brood, expected.get(brood, "none"), expected.get(brood, date.max) >= filled,
             day, late.get(brood, "none")) for brood, day in early.items()]
    return rows or [(name, "", "none", rest >= filled, "none", "none")]


def crossed_deadline(today, own, other):
    """Returns one case's deadline for the brood that the other has in the trees."""
    diary, rest = own
    brood = max(brood for day, brood, _ in other[0] if day < today)
    ready = next((day for day, b, s in diary if (b, s) == (brood, "ready to fly")), date.max)
    return ready - timedelta(MARGIN) if ready < rest and today <= rest else "none"


def off_the_weekend(today, row):
    """Moves a row's dates to the nearest weekday. The margin leaves room for a Monday."""
    row = [cell + timedelta({5: -1, 6: 1}.get(cell.weekday(), 0)) if isinstance(cell, date)
           else cell for cell in row]
    row[6] = "" if row[4] == "none" else (row[4] - today).days
    return row


def run(*arguments):
    output = subprocess.check_output([os.environ["PROGRAM"], *arguments, "--csv"], text=True)
    return list(csv.reader(output.splitlines()))[1:]


def check(arguments, rows):
    expected = [[str(cell).lower() for cell in row] for row in rows]
    printed = run(*arguments)
    for got, wanted in zip(printed, expected):
        assert got == wanted, f"{arguments}: printed {got}, and not {wanted}"
    assert len(printed) == len(expected), f"{arguments}: printed {len(printed)} rows"


def check_inspections(arguments, spread, ranges):
    # As text, "none" comes after any date.
    check([*arguments, *spread], sorted(ranges, key=lambda row: (str(row[7]), str(row[4]))))
    check(arguments, sorted((row[:7] for row in ranges), key=lambda row: str(row[4])))


def main():
    stand_count, station_count = map(int, sys.argv[1:] or (10_000, 40))
    stations = {f"w{n}": make_station() for n in range(station_count)}
    stands = [(f"s{n}", f"w{rng.randrange(station_count)}", rng.randrange(100, 2600),
               rng.choice(list(SUN))) for n in range(stand_count)]
    write_files(stations, stands)
    if sys.argv[1:]:
        return

    seasons = {name: season_at(station) for name, station in stations.items()}
    moved_seasons = {name: [moved(station, seasons[name][0], by) for by in (SPREAD, -SPREAD)]
                     for name, station in stations.items()}
    outlooks, cases = [], []
    for name, station, elevation, exposure in stands:
        days, filled = seasons[station]
        air = nearest(Fraction(65, 1000) * (stations[station]["elevation"] - elevation))
        outlooks.append((name, *follow(days, air, SUN[exposure]), filled))
        cases.append([follow(days, air, SUN[exposure]) for days in moved_seasons[station]])

    check(["flights", "."], [row for outlook in outlooks for row in flight_rows(*outlook)])
    spread = ["--spread", str(SPREAD / 10)]
    check(["flights", ".", *spread], [row for outlook, pair in zip(outlooks, cases)
                                      for row in flight_range_rows(outlook, *pair)])
    for today in (date(2027, 12, 1), date(2028, 6, 20), date(2028, 8, 25), LAST):
        rows = [inspection_row(today, *outlook) for outlook in outlooks]
        ranges = [(*row, crossed_deadline(today, warm, cool), crossed_deadline(today, cool, warm))
                  for row, (warm, cool) in zip(rows, cases)]
        inspect = ["inspect", ".", "--on", str(today)]
        check_inspections(inspect, spread, ranges)
        check_inspections([*inspect, "--weekdays"], spread,
                          [off_the_weekend(today, row) for row in ranges])
    assert len(run("traps", ".")) == stand_count


main()
