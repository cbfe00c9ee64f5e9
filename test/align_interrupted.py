#!/usr/bin/env python3
"""Gets in `align`'s way while it works out its tables, and when it prints its report.

A simulated machine takes no time to work them out, and its output is never lost.
"""
import os
import pathlib
import shutil
import signal
import subprocess
import time

from places import OLD_TABLE, PROFILES, align_command, build_profiles, snapshot

ALREADY_SAVED = "monlink: already saved, so the tables may not agree: "


def cpu_seconds(process):
    fields = pathlib.Path(f"/proc/{process.pid}/stat").read_text().rpartition(")")[2].split()
    return int(fields[11]) / os.sysconf("SC_CLK_TCK")


def align_despite(out, interfere):
    """Calls `interfere` after align's first checks and before its saves. No file may change."""
    pipe = subprocess.PIPE
    with subprocess.Popen(align_command(out, 100), stdout=pipe, stderr=pipe, text=True) as process:
        while cpu_seconds(process) < 0.1:
            assert process.poll() is None
            time.sleep(0.005)
        process.send_signal(signal.SIGSTOP)
        try:
            interfere()
            before = snapshot(out)
        finally:
            process.send_signal(signal.SIGCONT)
        stdout, stderr = process.communicate()
    assert snapshot(out) == before and not stdout, (out, stderr)
    return process.returncode, stderr


build_profiles()
os.mkdir("copied")
pathlib.Path("copied/left.cube").write_text(OLD_TABLE)
result = align_despite("copied", lambda: shutil.copy(PROFILES[0], "copied/middle.cube"))
assert result == (1, "monlink: copied/middle.cube: a table can't replace a profile\n"), result
