#!/usr/bin/env python3
"""Compares `align` with a slow model of its rules, in exact fractions, on random screens.

The screens run from ordinary ones to the largest and smallest numbers that a profile can hold.
"""
import bisect
import collections
import itertools
import math
import os
import pathlib
import random
import struct
import subprocess
from fractions import Fraction

FULL = 10**8  # A curve's full light.
CANDELA = 10**5 * FULL  # In a matrix's units times a curve's.
DRIVES = (0, 32768, 65535)  # A grid of 3.
SIGNALS = [(r, g, b) for b, g, r in itertools.product(DRIVES, repeat=3)]
CHANNELS = ("red", "green", "blue")
SRGB = [(41, 21, 2), (36, 72, 12), (18, 7, 95)]

Screen = collections.namedtuple("Screen", "name primaries curves")


class Refused(Exception):
    """Holds the kind of refusal, and for each screen at fault, its name and a part of its line."""


def light(curve, drive):
    at, past = divmod(drive * (len(curve) - 1), 65535)
    return curve[at] + (past and (curve[at + 1] - curve[at]) * past // 65535)


def mix(primaries, lights):
    return [sum(n * p[axis] for n, p in zip(lights, primaries)) for axis in range(3)]


def color(screen, signal):
    return mix(screen.primaries, list(map(light, screen.curves, signal)))


def amounts(screen, xyz):
    """Solves for each channel's light, by Gauss-Jordan elimination."""
    rows = [[Fraction(p[axis]) for p in screen.primaries + [xyz]] for axis in range(3)]
    for i in range(3):
        rows[i:] = sorted(rows[i:], key=lambda row: row[i] == 0)
        rows[i] = [cell / rows[i][i] for cell in rows[i]]
        for j in {0, 1, 2} - {i}:
            rows[j] = [a - rows[j][i] * b for a, b in zip(rows[j], rows[i])]
    return [row[3] for row in rows]


def good_shares(screen, primary, white):
    """Returns every share, in steps of 0.01%, that leaves no amount negative."""
    shares = set(range(10001))
    for own, added in zip(amounts(screen, primary), amounts(screen, white)):
        a, b = 10000 * own.numerator * added.denominator, added.numerator * own.denominator
        shares = {share for share in shares if a + share * b >= 0}
    return shares


def least_shares(screens):
    primaries = screens[0].primaries
    white = mix(primaries, (1, 1, 1))
    good = {s.name: [good_shares(s, p, white) for p in primaries] for s in screens}
    if short := [(name, "") for name in good if not all(good[name])]:
        raise Refused("too dull", short)
    return [min(set.intersection(*column)) for column in zip(*good.values())]


def typed(shares):
    return ",".join(f"{share / 100:.2f}" for share in shares)


def may_clip(screen, is_vivid):
    return is_vivid or any(curve[0] > 0 for curve in screen.curves)


def shared_screen(screens, wanted, is_vivid, pinned):
    first = screens[0]
    white = mix(first.primaries, (1, 1, 1))
    shares = pinned or ([0, 0, 0] if is_vivid else least_shares(screens))
    paler = first._replace(primaries=[
        [own + Fraction(share, 10000) * added for own, added in zip(primary, white)]
        for primary, share in zip(first.primaries, shares)
    ])
    if pinned and not is_vivid:
        colors = [primary for primary, curve in zip(paler.primaries, first.curves) if any(curve)]
        if under := [s.name for s in screens if any(min(amounts(s, xyz)) < 0 for xyz in colors)]:
            advice = f"--pale {typed(least_shares(screens))},"
            raise Refused("too little white", [(name, advice) for name in under])

    top = color(paler, SIGNALS[-1])
    if top[1] <= 0:
        raise Refused("no luminance", [(first.name, "")])

    reaches = {}
    for screen in screens:
        needs = zip(screen.curves, amounts(screen, [n * CANDELA / Fraction(top[1]) for n in top]))
        reaches[screen.name] = min((c[-1] // need for c, need in needs if need > 0), default=math.inf)
    level = wanted or max(min(reaches.values()), 1)
    if dim := [(name, f"reach {reach} ") for name, reach in reaches.items() if reach < level]:
        raise Refused("too dim", dim)

    factor = Fraction(level * CANDELA) / top[1]
    shared = paler._replace(primaries=[[factor * n for n in p] for p in paler.primaries])
    return shared, shares, level, reaches


def check_table(shared, screen, reach, report):
    with open(f"{screen.name}.cube") as cube:
        comment, _, *rows = cube.read().splitlines()
    clipped, missed = [], []
    for signal, row in zip(SIGNALS, rows, strict=True):
        entry = [round(float(word) * 65535) for word in row.split()]
        wanted = color(shared, signal)
        sides = []
        for name, need, curve, drive in zip(CHANNELS, amounts(screen, wanted), screen.curves, entry):
            goal = math.floor(need + Fraction(1, 2))
            above = bisect.bisect(range(65535), goal, key=lambda other: light(curve, other))
            best = min(abs(light(curve, other) - goal) for other in (max(above - 1, 0), above))
            assert abs(light(curve, drive) - goal) == best
            if not curve[0] <= need <= curve[-1]:
                sides.append((name, "under" if need < curve[0] else "over"))
        errors = [
            (axis, "low" if got < goal else "high")
            for axis, goal, got in zip("XYZ", wanted, color(screen, entry))
            if abs(got - goal) > max(abs(goal) / 1000, CANDELA // 100)
        ]
        name = "#" + bytes(round(drive / 257) for drive in signal).hex()
        if sides or errors:
            (clipped if sides else missed).append((name, sides or errors))

    heading, *lines = report.splitlines()
    ending = "sets no limit on white" if reach == math.inf else f"can reach {reach} cd/m²"
    assert heading == f"{screen.name}.cube: this screen {ending}"
    listed = [
        (line[:7], [(part.split()[0], part.split()[-1]) for part in line[18:].split(", ")])
        for line in lines if line.startswith("#")
    ]
    assert listed == clipped + missed
    assert f"Clipped to this screen's range: {len(clipped)} of 27 sampled colors." in lines
    assert not missed or lines[-1].endswith(f"steps: {len(missed)} of 27 sampled colors.")
    assert comment.endswith(f"clipped: {len(clipped)} of 27")
    return "clipped" if clipped else "missed" if missed else "matched"


def check(screens, wanted, is_vivid, pinned=None):
    """Runs one alignment, and returns how each screen came out, or why it was refused."""
    for screen in screens:
        save(screen)
    before = set(os.listdir())
    options = ["--white", str(wanted)] * bool(wanted) + ["--vivid"] * is_vivid
    command = [os.environ["PROGRAM"], "align", *(s.name for s in screens), "-o", ".", "--grid", "3"]
    pale = ["--pale", typed(pinned)] if pinned else []
    run = subprocess.run(command + options + pale, capture_output=True, encoding="utf-8")
    try:
        shared, shares, level, reaches = shared_screen(screens, wanted, is_vivid, pinned)
    except Refused as refusal:
        kind, faults = refusal.args
        assert (run.returncode, run.stdout, set(os.listdir())) == (1, "", before)
        for line, (name, part) in zip(run.stderr.splitlines(), faults, strict=True):
            assert line.startswith(f"monlink: {name}: ") and part in line
        return [kind]

    assert (run.returncode, run.stderr) == (0, "")
    added = ", ".join(f"{name} {share / 100:.2f}%" for name, share in zip(CHANNELS, shares))
    heading, *reports = run.stdout.split("\n\nscreen")
    assert heading == f"Shared white: {level} cd/m²\nWhite added: {added}"
    outcomes = [
        check_table(shared, screen, reaches[screen.name], "screen" + report)
        for screen, report in zip(screens, reports, strict=True)
    ]
    for screen, outcome in zip(screens, outcomes):
        assert outcome != "clipped" or may_clip(screen, is_vivid)

    # With the shares that it printed, it saves and prints the same again.
    tables = take_tables(screens)
    pale = ["--pale", typed(shares)]
    again = subprocess.run(command + options + pale, capture_output=True, encoding="utf-8")
    assert (again.returncode, again.stdout, again.stderr) == (0, run.stdout, "")
    assert take_tables(screens) == tables
    return outcomes


def take_tables(screens):
    """Removes the screens' tables, and returns their bytes."""
    paths = [pathlib.Path(f"{screen.name}.cube") for screen in screens]
    tables = [path.read_bytes() for path in paths]
    for path in paths:
        path.unlink()
    return tables


def save(screen):
    blocks = [*screen.curves, [n for primary in screen.primaries for n in primary]]
    directory = data = b""
    for tag, numbers in zip((b"rcrv", b"gcrv", b"bcrv", b"mtrx"), blocks):
        directory += tag + struct.pack(">II", len(data), 4 * len(numbers))
        data += struct.pack(f">{len(numbers)}i", *numbers)
    with open(screen.name, "wb") as out:
        out.write(b"MPRF" + struct.pack(">II", 1, 4) + directory + struct.pack(">I", len(data)) + data)


def draw_screen(name, is_wild, starts_at_0):
    scale = random.choice([10**3, 10**5, 10**5, 2 * 10**7])
    ends = [-(2**31), 2**31 - 1, 2**31 - 2, -1, 0, 1]
    primaries = [
        [random.choice(ends) if is_wild else int(scale * (n + random.uniform(-5, 5))) for n in p]
        for p in SRGB
    ]
    curves = [
        sorted([0 if starts_at_0 else 10**5, random.randrange(FULL), random.choice([FULL, 7 * 10**7])])
        for _ in range(3)
    ]
    screen = Screen(name, primaries, curves)
    try:
        amounts(screen, (1, 1, 1))
    except ZeroDivisionError:
        return draw_screen(name, is_wild, starts_at_0)
    return screen


def draw_screens(case, is_wild, starts_at_0):
    """Draws two to eight screens. It calls `starts_at_0` for each."""
    count = random.choice([2, 2, 3, 8])
    return [draw_screen(f"screen{case}-{at}", is_wild, starts_at_0()) for at in range(count)]


def draw_white():
    return random.choice([None, None, None, 1, 90])


def draw_without_pale(case):
    is_wild, starts_at_0, is_vivid = (random.random() < share for share in (0.4, 0.7, 0.5))
    return draw_screens(case, is_wild, lambda: starts_at_0), draw_white(), is_vivid


def draw_with_pale(case):
    """Pins shares that are often the least or just below, and may leave a primary unlit."""
    is_wild, is_vivid = random.random() < 0.3, random.random() < 0.3
    screens = draw_screens(case, is_wild, lambda: random.random() < 0.9)
    if random.random() < 0.2:
        screens[0].curves[random.randrange(3)] = [0, 0]
    try:
        least = least_shares(screens)
    except Refused:
        least = [5000] * 3
    pinned = [random.choice([max(n - 1, 0), n, n, random.randint(0, 10000), 10000]) for n in least]
    return screens, draw_white(), is_vivid, pinned


def check_drawn(draw, outcomes):
    """Checks 300 drawn alignments, among which each of these outcomes has to be common."""
    seen = collections.Counter()
    for case in range(300):
        seen.update(check(*draw(case)))
    assert set(seen) == outcomes and min(seen.values()) >= 10, seen


OUTCOMES = {"matched", "missed", "clipped", "too dull", "no luminance", "too dim"}

random.seed(1)
check_drawn(draw_without_pale, OUTCOMES)
check_drawn(draw_with_pale, OUTCOMES | {"too little white"})
