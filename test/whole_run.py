#!/usr/bin/env python3
"""Runs the built program on simulated recordings, and checks its files with another XML parser."""
import os
import pathlib
import re
import subprocess
import sys
import xml.etree.ElementTree as xml
from datetime import datetime

sys.dont_write_bytecode = True
import simulate


def splice(files, out, *options):
    command = [os.environ["PROGRAM"], *files, "--out", out, *options]
    summary = subprocess.run(command, check=True, stdout=subprocess.PIPE, text=True).stdout
    xml.parse(f"{out}/sources.svg")
    return summary, xml.parse(f"{out}/workout.tcx")


def second_of(point):
    return int((datetime.fromisoformat(point.findtext("{*}Time")) - simulate.START).total_seconds())


def restamp(time, fast_by):
    return simulate.stamp((datetime.fromisoformat(time) - simulate.START).total_seconds() + fast_by)


def millimeters(element):
    return round(1000 * float(element.findtext("{*}DistanceMeters")))


def check(workout, repeats, cut=()):
    kept = {s for s in range(2700 * repeats) if not 1800 <= s % 2700 < 1920 and s not in cut}
    laps, points = workout.findall(".//{*}Lap"), workout.findall(".//{*}Trackpoint")
    seconds = [second_of(point) for point in points]
    distances = [millimeters(point) for point in points]
    duration = len(kept)

    assert seconds == [s for s in range(2700 * repeats + 1) if s in kept or s - 1 in kept]
    breaks = sum(s - 1 not in kept for s in kept) - 1
    assert len(workout.findall(".//{*}Track")) == len(laps) + breaks, "each gap or cut is a new track"
    assert sum(int(lap.findtext("{*}TotalTimeSeconds")) for lap in laps) == duration
    assert sum(millimeters(lap) for lap in laps) == distances[-1]
    assert distances == sorted(distances)

    # The phone's fixes are noisy, so the distance is close to the truth and not exact.
    assert abs(distances[-1] / 1000 / (simulate.SPEED * duration) - 1) < 0.002
    for second, point in zip(seconds, points):
        beats = int(point.findtext("{*}HeartRateBpm/{*}Value"))
        assert simulate.heart_rate(second) - beats in (0, 4), f"a frozen heart rate at {second}"
        latitude = float(point.findtext("{*}Position/{*}LatitudeDegrees"))
        assert abs(latitude - simulate.place(second)[0]) * simulate.METERS_PER_DEGREE < 5, second


# One ordinary run, and one of 24 hours.
for repeats in (1, 32):
    simulate.write_run("in", repeats)
    summary, workout = splice(sorted(pathlib.Path("in").iterdir()), "out")
    check(workout, repeats)
    assert summary.endswith("in/neighbor.gpx\n") and summary.count("neighbor") == 1

# Splicing the result again changes nothing that was checked.
check(splice(["out/workout.tcx"], "again")[1], repeats)

# The same 24 hours, with both ends cut off, and two minutes across each hour, midnight included.
options = ["--from", "in/phone.gpx", "--to", "06:50:00"]
cut = {*range(240), *range(85_800, 86_400)}
for hour in range(1, 24):
    options += ["--cut", f"{(6 + hour) % 24:02}:59:00-{(7 + hour) % 24:02}:01:00"]
    cut.update(range(3600 * hour - 60, 3600 * hour + 60))
summary, workout = splice(sorted(pathlib.Path("in").iterdir()), "cut", *options)
check(workout, repeats, cut)
lengths = [line.split()[1].split(":") for line in summary.split("\nCut\n")[1].split("\n\n")[0].splitlines()]
listed = sum(3600 * int(hours) + 60 * int(minutes) + int(seconds) for hours, minutes, seconds in lengths)
assert listed == sum(not 1800 <= s % 2700 < 1920 for s in cut)

# The same 24 hours again, from a watch that's all but a day slow and a phone that's 40 s fast.
for name, fast_by in [("in/watch.tcx", -86_399), ("in/phone.gpx", 40)]:
    file = pathlib.Path(name)
    file.write_text(re.sub(r"[-\d]+T[:\d]+Z", lambda time: restamp(time[0], fast_by), file.read_text()))
shifts = ["--shift", "in/watch.tcx=+23:59:59", "--shift", "in/phone.gpx=-00:00:40"]
shifted, _ = splice(sorted(pathlib.Path("in").iterdir()), "shifted", *options, *shifts)
assert shifted.replace(", shifted by +23:59:59", "", 1).replace(", shifted by -00:00:40", "", 1) == summary
assert shifted.count("shifted by") == 2
for name in ("workout.tcx", "sources.svg"):
    assert pathlib.Path("shifted", name).read_bytes() == pathlib.Path("cut", name).read_bytes()

# A day in which the phone slows to a fix every 30 s for half of each ten minutes, the watch's counter
# stalls for 50 s meanwhile, and a strap that says Biking is stuck at 220 bpm between its dropouts.
day = range(86_401)
stalled = [50 * (s // 600) + min(max(s % 600 - 400, 0), 50) for s in day]
pathlib.Path("uneven").mkdir()
for name, text in {
    "phone.gpx": simulate.gpx((s, simulate.place(s)) for s in day if s % 600 < 300 or s % 30 == 0),
    "watch.tcx": simulate.tcx("", "Running", (
        simulate.tcx_point(s, meters=simulate.SPEED * (s - stalled[s]), beats=simulate.heart_rate(s)) for s in day)),
    "strap.tcx": simulate.tcx("", "Biking", (simulate.tcx_point(s, beats=220) for s in day if s % 60 < 48)),
}.items():
    pathlib.Path("uneven", name).write_text(text)
summary, workout = splice(sorted(pathlib.Path("uneven").iterdir()), "evened")
points = workout.findall(".//{*}Trackpoint")
assert summary.startswith("Running") and summary.count("frozen: distance") == 144 and "dropout: position" not in summary
assert [int(point.findtext("{*}HeartRateBpm/{*}Value")) for point in points] == [simulate.heart_rate(s) for s in day]
assert abs(millimeters(points[-1]) / 1000 / (simulate.SPEED * 86_400) - 1) < 0.001

# An input is never overwritten, under any of its names.
original = pathlib.Path("out/workout.tcx").read_bytes()
os.symlink("out", "alias")
os.symlink("out/workout.tcx", "soft.tcx")
os.link("out/workout.tcx", "hard.tcx")
for file, out in [("out/workout.tcx", "alias"), ("soft.tcx", "out"), ("hard.tcx", "out")]:
    refused = subprocess.run([os.environ["PROGRAM"], file, "--out", out], capture_output=True, text=True)
    assert refused.returncode == 1
    assert refused.stderr == f"splice: {file} would be overwritten, so choose another --out\n"
    assert pathlib.Path(file).read_bytes() == original
