"""Writes made-up recordings of one run, with the faults that support staff see.

    python3 test/simulate.py FOLDER [SECONDS]

The phone's clock is SECONDS fast.
"""
import math
import pathlib
import random
import sys
from datetime import datetime, timedelta, timezone

START = datetime(2027, 1, 5, 7, 0, tzinfo=timezone.utc)
SPEED = 3.2  # meters a second, around a lake
RADIUS = 600
METERS_PER_DEGREE = 111_195.08


def stamp(second):
    return (START + timedelta(seconds=second)).strftime("%Y-%m-%dT%H:%M:%SZ")


def place(second, noise=0.0, north=0):
    angle = SPEED * second / RADIUS
    y = RADIUS * math.sin(angle) + random.gauss(0, noise) + north
    x = RADIUS * math.cos(angle) + random.gauss(0, noise)
    return 52 + y / METERS_PER_DEGREE, 13 + x / METERS_PER_DEGREE / math.cos(math.radians(52))


def altitude(second):
    return 40 + 15 * math.sin(second / 200)


def heart_rate(second):
    return round(150 + 10 * math.sin(second / 150) + 2 * math.sin(second / 3))


def tcx_point(second, position=None, meters=None, beats=None):
    parts = f"<Time>{stamp(second)}</Time>"
    if position:
        parts += (f"<Position><LatitudeDegrees>{position[0]:.7f}</LatitudeDegrees>"
                  f"<LongitudeDegrees>{position[1]:.7f}</LongitudeDegrees></Position>"
                  f"<AltitudeMeters>{altitude(second):.1f}</AltitudeMeters>")
    if meters is not None:
        parts += f"<DistanceMeters>{meters:.2f}</DistanceMeters>"
    if beats is not None:
        parts += f"<HeartRateBpm><Value>{beats}</Value></HeartRateBpm>"
    return f"<Trackpoint>{parts}</Trackpoint>\n"


def tcx(device, sport, points):
    return (f'<TrainingCenterDatabase><Activities><Activity Sport="{sport}"><Lap><Track>\n'
            f'{"".join(points)}</Track></Lap><Creator><Name>{device}</Name></Creator>'
            "</Activity></Activities></TrainingCenterDatabase>\n")


def gpx(fixes, fast_by=0):
    points = "".join(f'<trkpt lat="{lat:.7f}" lon="{lon:.7f}"><ele>{altitude(second) + 3:.1f}</ele>'
                     f"<time>{stamp(second + fast_by)}</time></trkpt>\n" for second, (lat, lon) in fixes)
    return f'<gpx creator="Runner for Android"><trk><trkseg>\n{points}</trkseg></trk></gpx>\n'


def write_run(folder, repeats=1, phone_fast_by=0):
    """Each repeat is 45 minutes long, and nobody records its seconds from 1800 to 1920."""
    random.seed(1)
    watch, phone, strap, counter_start = [], [], [], 0
    for second in range(2700 * repeats + 1):
        t = second % 2700
        if 1800 < t < 1920:
            continue
        if t == 1400:
            counter_start = second
        if not 2300 < t < 2500:
            is_hung = 600 <= t < 780
            seen = second - t + 600 if is_hung else second
            fix = place(seen, 0 if is_hung else 0.2)
            watch.append(tcx_point(second, fix, SPEED * (seen - counter_start), heart_rate(second) - 4))
        if t >= 240 and t % 3 == 0:
            phone.append((second, place(second, 0.5, north=800 if t == 1200 else 0)))
        if not 300 < t < 400 and not 430 < t < 500:  # The strap loses contact twice, then freezes.
            strap.append(tcx_point(second, beats=99 if 1000 <= t < 1150 else heart_rate(second)))

    folder = pathlib.Path(folder)
    folder.mkdir(parents=True, exist_ok=True)
    (folder / "watch.tcx").write_text(tcx("Forerunner", "Running", watch))
    (folder / "phone.gpx").write_text(gpx(phone, phone_fast_by))
    (folder / "strap.tcx").write_text(tcx("HRM", "Other", strap))
    (folder / "neighbor.gpx").write_text(gpx((t, place(t, north=5000)) for t in range(0, 1500, 5)))


if __name__ == "__main__":
    write_run(sys.argv[1], phone_fast_by=int(sys.argv[2]) if len(sys.argv) > 2 else 0)
