#!/usr/bin/env python3
"""Runs `align` on each mix of modes and owners of its second table and that table's folder.

Where `link` can save that table, `align` has to succeed. Anywhere else it has to change no file.
Only root can give a file away, so any other user tries just its own.
"""
import collections
import itertools
import os
import pathlib

from align_helpers import OLD_TABLE, PROFILES, PROGRAM, align_command, build_profiles, run, snapshot

ME = os.geteuid(), os.getegid()
OWNERS = [ME]
LAUNCHERS = [[]]
if ME[0] == 0:
    OWNERS += [(4321, ME[1]), (ME[0], 4321)]
    # This stays root, but without the capabilities that let root ignore permissions.
    LAUNCHERS += [["setpriv", "--bounding-set=-all", "--inh-caps=-all"]]

FOLDERS = list(itertools.product([0o777, 0o755, 0o555, 0o1777, 0o1770], OWNERS[:2]))
TABLES = [None, *itertools.product([0o666, 0o660, 0o644, 0o444, 0o222], OWNERS)]


def give(path, mode, owner):
    os.chown(path, *owner)
    os.chmod(path, mode)


def lay_out(out, is_linked, folder, table):
    """Makes the -o folder, whose first table can always be saved. Returns the second's path."""
    holder = pathlib.Path(out, "deep" if is_linked else "")
    os.makedirs(f"{out}/free")
    os.symlink("free/left", f"{out}/left.cube")
    os.symlink("free/right", f"{out}/right.cube")
    if is_linked:
        holder.mkdir()
        os.symlink("deep/middle.cube", f"{out}/middle.cube")
    if table:
        (holder / "middle.cube").write_text(OLD_TABLE)
        give(holder / "middle.cube", *table)
    give(holder, *folder)
    return holder / "middle.cube"


def check(out, launcher, *layout):
    twin = lay_out(f"{out}-twin", *layout)
    can_save = run(launcher + [PROGRAM, "link", *PROFILES[:2], "-o", twin, "--grid", "2"])
    can_write_out = run(launcher + ["test", "-w", f"{out}-twin"])

    holder = lay_out(out, *layout).parent
    before = snapshot(out)
    result = run(launcher + align_command(out))
    expected = 0 if can_save.returncode == 0 else 1 if can_write_out.returncode == 0 else 2
    assert result.returncode == expected, (launcher, layout, expected, result)
    if expected != 0:
        named = f"{out}/middle.cube" if expected == 1 else out
        assert f"monlink: {named}: " in result.stderr, (launcher, layout, result)
        assert snapshot(out) == before and not result.stdout, (launcher, layout, result)

    for folder in holder, twin.parent:
        folder.chmod(0o755)  # So that it can be removed.
    return expected


build_profiles()
cases = itertools.product(LAUNCHERS, [True, False], FOLDERS, TABLES)
seen = collections.Counter(check(f"out{at}", *case) for at, case in enumerate(cases))
assert len(seen) == 3, seen
