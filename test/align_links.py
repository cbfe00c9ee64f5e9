#!/usr/bin/env python3
"""Runs `align` through symbolic links that are spelled in every way, and asks the system about them.

Either each table then opens by the name that the report gives, or it's refused and no file changes.
"""
import collections
import itertools
import os
import pathlib

from align_helpers import OLD_TABLE, align_command, build_profiles, run, snapshot

NAMES = ["left.cube", "middle.cube", "right.cube"]
STARTS = ["", "{out}/"]
WAYS = ["", "./", "deep/", "deep//", "deep/../", "door/", "door/../", "gone/", "gone/../", "old/../"]
ENDS = ["new", "old", "deep", "shortcut", "dangling"]
TAILS = ["", "/", "//", "/.", "/./", "/..", "/../new"]


def lay_out(out):
    os.makedirs(f"{out}/deep/deeper")
    for folder in out, f"{out}/deep":
        pathlib.Path(folder, "old").write_text(OLD_TABLE)
        os.symlink("old", f"{folder}/shortcut")
        os.symlink("new", f"{folder}/dangling")
    os.symlink("deep/deeper", f"{out}/door")


def check(out, links):
    """Makes these links, of which the first is a table's. Returns align's exit code."""
    lay_out(out)
    for name, target in links:
        os.symlink(target.format(out=os.path.abspath(out)), f"{out}/{name}")
    before = snapshot(out)
    result = run(align_command(out))
    if result.returncode == 0:
        for name in NAMES:
            assert f"\n{name}: " in result.stdout and os.path.isfile(f"{out}/{name}"), links
            assert pathlib.Path(out, name).read_text() == pathlib.Path("plain", name).read_text()
    else:
        assert (result.returncode, snapshot(out)) == (1, before), (links, result)
    return result.returncode


def chain(size, way):
    names = ["middle.cube", *(f"link{at}" for at in range(1, size)), "new"]
    return [(name, way + following) for name, following in zip(names, names[1:])]


build_profiles()
os.mkdir("plain")
assert run(align_command("plain")).returncode == 0

targets = ["".join(parts) for parts in itertools.product(STARTS, WAYS, ENDS, TAILS)]
layouts = [[("middle.cube", target)] for target in targets]
layouts += [[("middle.cube", "between"), ("between", target)] for target in targets]

# The system follows at most 40 links, counting those to folders.
layouts += [chain(size, "") for size in (40, 41)]
layouts += [chain(size, "here/") + [("here", ".")] for size in (20, 21)]

seen = collections.Counter(check(f"out{at}", links) for at, links in enumerate(layouts))
assert seen[0] >= 50 and seen[1] >= 50, seen
