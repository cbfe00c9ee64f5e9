#!/usr/bin/env python3
"""Compares `build` and `link` with the textbook conversion between two ideal screens.

The model works in floats, straight from the screens' primaries and gammas. It never sees a profile.
"""
import itertools
import os
import subprocess

STEPS = 18  # This divides 255 and 65,535 evenly, so every sampled color is an exact level.

# Display P3 at 100 cd/m², and sRGB at 110, each with a gamma for each channel.
WIDE = [(48.657, 22.897, 0), (26.567, 69.174, 4.511), (19.822, 7.929, 104.394)], (2.2, 2.1, 2.3)
NARROW = [(45.363, 23.39, 2.126), (39.334, 78.669, 13.111), (19.853, 7.941, 104.559)], (2.4, 2.3, 2)


def color(screen, signal):
    primaries, gammas = screen
    lights = [drive**gamma for drive, gamma in zip(signal, gammas)]
    return [sum(light * p[axis] for light, p in zip(lights, primaries)) for axis in range(3)]


def lights_for(screen, xyz):
    """Solves for each channel's light, by Gauss-Jordan elimination."""
    rows = [[primary[axis] for primary in screen[0]] + [xyz[axis]] for axis in range(3)]
    for i in range(3):
        rows[i] = [cell / rows[i][i] for cell in rows[i]]
        for j in {0, 1, 2} - {i}:
            rows[j] = [a - rows[j][i] * b for a, b in zip(rows[j], rows[i])]
    return [row[3] for row in rows]


def run(*arguments):
    return subprocess.check_output([os.environ["PROGRAM"], *arguments], text=True)


def build(name, screen):
    with open(f"{name}.csv", "w") as out:
        print("red,green,blue,X,Y,Z", file=out)
        for channel, level in itertools.product(range(3), range(256)):
            levels = [level if each == channel else 0 for each in range(3)]
            print(*levels, *color(screen, [n / 255 for n in levels]), sep=",", file=out)
    run("build", f"{name}.csv", "-o", name)


build("wide", WIDE)
build("narrow", NARROW)
report = run("link", "wide", "narrow", "-o", "out.cube", "--grid", str(STEPS)).splitlines()
with open("out.cube") as cube:
    comment, size, *rows = cube.read().splitlines()
entries = [[float(word) for word in row.split()] for row in rows]
assert size == f"LUT_3D_SIZE {STEPS}"
assert len(entries) == STEPS**3

clipped = []
levels = range(0, 256, 255 // (STEPS - 1))
for (blue, green, red), entry in zip(itertools.product(levels, repeat=3), entries):
    name = f"#{red:02x}{green:02x}{blue:02x}"
    needed = lights_for(NARROW, color(WIDE, (red / 255, green / 255, blue / 255)))
    if not all(0 <= light <= 1 for light in needed):
        clipped.append(name)
    for light, drive, gamma in zip(needed, entry, NARROW[1]):
        # Half a 16-bit step is 0.000018 of full light, and the lines between samples add 0.000007.
        assert abs(drive**gamma - min(max(light, 0), 1)) < 0.00003, (name, needed, entry)

assert 0 < len(clipped) < len(entries)
assert [line[:7] for line in report if line.startswith("#")] == clipped
assert f": {len(clipped):,} of {len(entries):,} " in report[-1]
assert comment == f"# Made by monlink. Entries clipped: {len(clipped)} of {len(entries)}"
