#!/usr/bin/env python3
"""Gets in `align`'s way while it works out its tables, and when it prints its report.

A simulated machine takes no time to work them out, and doesn't show what the runtime prints last.
"""
import os
import pathlib
import shutil
import signal
import subprocess
import time

from align_helpers import OLD_TABLE, PROFILES, PROGRAM, align_command, build_profiles, run, snapshot

ALREADY_SAVED = "monlink: already saved, so the tables may not agree: "


def cpu_seconds(process):
    fields = pathlib.Path(f"/proc/{process.pid}/stat").read_text().rpartition(")")[2].split()
    return int(fields[11]) / os.sysconf("SC_CLK_TCK")


def align_despite(out, interfere):
    """Calls `interfere` after align's first checks and before its saves. No file may change."""
    pipe = subprocess.PIPE
    with subprocess.Popen(align_command(out, 64), stdout=pipe, stderr=pipe, text=True) as process:
        while cpu_seconds(process) < 0.1:
            assert process.poll() is None
            time.sleep(0.005)
        process.send_signal(signal.SIGSTOP)
        try:
            interfere()
            before = snapshot(out)
        finally:
            process.send_signal(signal.SIGCONT)
        stdout, stderr = process.communicate()
    assert snapshot(out) == before and not stdout, (out, stderr)
    return process.returncode, stderr


build_profiles()
os.mkdir("copied")
pathlib.Path("copied/left.cube").write_text(OLD_TABLE)
result = align_despite("copied", lambda: shutil.copy(PROFILES[0], "copied/middle.cube"))
assert result == (1, "monlink: copied/middle.cube: a table can't replace a profile\n"), result

# Whatever takes the last place, it's judged as if it had been there from the start.
for at, (start, change, code) in enumerate([
    ("true", "mkdir right.cube", 1),
    ("true", "ln -s ../left.mprf right.cube", 1),
    ("true", "ln -s left.cube right.cube", 2),
    ("ln -s real right.cube", "rm right.cube && cp ../left.mprf right.cube", 1),
    ("mkdir deep && ln -s deep/real right.cube", "rmdir deep", 1),
]):
    out = f"out{at}"
    os.mkdir(out)
    subprocess.run(start, shell=True, cwd=out, check=True)
    result = align_despite(out, lambda: subprocess.run(change, shell=True, cwd=out, check=True))
    again = run(align_command(out))
    assert result == (code, again.stderr) and again.returncode == code, (change, result, again)

# A report that's lost is an error too, and comes after every save. The names can be long.
long_names = [letter * 200 for letter in "abcdefgh"]
for name in long_names:
    shutil.copy(PROFILES[0], name)
with open("/dev/full", "w") as full:
    command = [PROGRAM, "align", *long_names, "-o", ".", "--grid", "2"]
    result = subprocess.run(command, stdout=full, stderr=subprocess.PIPE, text=True)
saved = ", ".join(f"{name}.cube" for name in long_names)
assert result.returncode == 101 and result.stderr.endswith(f"\n{ALREADY_SAVED}{saved}\n"), result
