#!/usr/bin/env python3
"""Runs `align` through symbolic links: a few with exact answers, and then every spelling."""
import collections
import itertools
import os
import pathlib

from align_helpers import OLD_TABLE, align_command, build_profiles, run, snapshot

NAMES = ["left.cube", "middle.cube", "right.cube"]
STARTS = ["", "{out}/"]
WAYS = ["", "./", "deep/", "deep//", "deep/../", "door/", "door/../", "gone/", "gone/../", "old/../"]
ENDS = ["new", "old", "deep", "shortcut", "dangling"]
TAILS = ["", "/", "//", "/.", "/./", "/..", "/../new"]


def lay_out(out):
    os.makedirs(f"{out}/deep/deeper")
    for folder in out, f"{out}/deep":
        pathlib.Path(folder, "old").write_text(OLD_TABLE)
        os.symlink("old", f"{folder}/shortcut")
        os.symlink("new", f"{folder}/dangling")
    os.symlink("deep/deeper", f"{out}/door")


def check_layout(out, links):
    """Makes these links, of which the first is a table's. Returns align's exit code."""
    lay_out(out)
    for name, target in links:
        os.symlink(target.format(out=os.path.abspath(out)), f"{out}/{name}")
    before = snapshot(out)
    result = run(align_command(out))
    if result.returncode == 0:
        for name in NAMES:
            assert f"\n{name}: " in result.stdout and os.path.isfile(f"{out}/{name}"), links
            assert pathlib.Path(out, name).read_text() == pathlib.Path("plain", name).read_text()
    else:
        assert (result.returncode, snapshot(out)) == (1, before), (links, result)
    return result.returncode


def chain(size, way):
    names = ["middle.cube", *(f"link{at}" for at in range(1, size)), "new"]
    return [(name, way + following) for name, following in zip(names, names[1:])]


def align_through(out, target):
    """Runs align in a new folder, where the middle table is a link to the target."""
    os.mkdir(out)
    os.symlink(target.format(out=os.path.abspath(out)), f"{out}/middle.cube")
    return run(align_command(out))


def check_a_full_path_inside_the_folder_is_followed():
    assert align_through("full", "{out}/real").returncode == 0
    assert pathlib.Path("full/real").read_text() == pathlib.Path("plain/middle.cube").read_text()

    result = align_through("joined/", "{out}/left.cube")
    assert result.returncode == 2 and "two tables would be one file" in result.stderr, result


def check_a_link_that_leaves_or_names_a_folder_is_refused():
    outside = os.path.abspath("plain/middle.cube")
    for at, target in enumerate([outside, "{out}/old/", "{out}/old/.", "old/", "old/."]):
        out = f"refused{at}"
        result = align_through(out, target)
        reason = "it's a link that can't be followed inside the folder"
        assert (result.returncode, result.stderr) == (1, f"monlink: {out}/middle.cube: {reason}\n")
        assert os.listdir(out) == ["middle.cube"]


def check_every_spelling():
    """Either each table opens by the name that the report gives, or no file changes."""
    targets = ["".join(parts) for parts in itertools.product(STARTS, WAYS, ENDS, TAILS)]
    layouts = [[("middle.cube", target)] for target in targets]
    layouts += [[("middle.cube", "between"), ("between", target)] for target in targets]

    # The system follows at most 40 links, counting those to folders.
    layouts += [chain(size, "") for size in (40, 41)]
    layouts += [chain(size, "here/") + [("here", ".")] for size in (20, 21)]

    seen = collections.Counter(check_layout(f"out{at}", links) for at, links in enumerate(layouts))
    assert seen[0] >= 50 and seen[1] >= 50, seen


# The folder `plain` has the tables that align saves where there are no links.
build_profiles()
os.mkdir("plain")
assert run(align_command("plain")).returncode == 0

check_a_full_path_inside_the_folder_is_followed()
check_a_link_that_leaves_or_names_a_folder_is_refused()
check_every_spelling()
