"""Writes the example files: made-up measurements of a star with a period of 0.5668 days.

Earth's positions come from a short formula for its orbit around the Sun, which is up to 0.01 au
from the barycenter. That's fine for an example, but use a real table for real work.
"""
import random
from math import cos, radians, sin, tau
from pathlib import Path

PERIOD = 0.5668
RA, DEC = radians(291.36625), radians(42.78444)
STAR = (cos(DEC) * cos(RA), cos(DEC) * sin(RA), sin(DEC))
DAYS_PER_AU = 499.004784 / 86400


def earth(jd):
    days = jd - 2451545.0
    anomaly = radians(357.529 + 0.98560028 * days)
    longitude = anomaly + radians(102.93 + 1.915 * sin(anomaly))
    distance = 1.00014 - 0.01671 * cos(anomaly)
    tilt = radians(23.439)
    x, y = distance * cos(longitude), distance * sin(longitude)
    return x, y * cos(tilt), y * sin(tilt)


def measurements(first_night, count, is_corrected):
    for night in sorted(random.sample(range(150), count)):
        jd = first_night + night + random.uniform(0.35, 0.55)
        bjd = jd + DAYS_PER_AU * sum(a * b for a, b in zip(earth(jd), STAR))
        uncertainty = random.choice([0.02, 0.03, 0.05, 0.15])
        magnitude = random.gauss(7.6 + 0.4 * sin(tau * bjd / PERIOD), uncertainty)
        yield f"{bjd if is_corrected else jd:.5f},{magnitude:.3f},{uncertainty}"


def write(name, comment, header, rows):
    Path(__file__).with_name(name).write_text("\n".join([f"# {comment}", header, *rows, ""]))


random.seed(1)
dates = [2461160.5 + 5 * step for step in range(35)]
write("earth.csv", "Rough positions, only for this example.", "jd,x,y,z",
      ["{},{:.6f},{:.6f},{:.6f}".format(jd, *earth(jd)) for jd in dates])
write("nights.csv", "Made-up magnitudes, timed on Earth.", "jd,brightness,uncertainty",
      measurements(2461170, 50, is_corrected=False))
write("archive.csv", "Made-up magnitudes from the year before, already corrected.",
      "bjd,brightness,uncertainty", measurements(2460805, 30, is_corrected=True))
