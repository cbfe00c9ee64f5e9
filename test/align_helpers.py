"""What the scripts that try `align`'s folder share. They run in an empty folder."""
import os
import pathlib
import subprocess

PROGRAM = os.environ["PROGRAM"]
PROFILES = ["left.mprf", "middle.mprf", "right.mprf"]
OLD_TABLE = "# Made by monlink.\n"


def build_profiles():
    """Builds three screens, of which each is brighter than the one before."""
    for gain, profile in enumerate(PROFILES, 1):
        rows = [("255,0,0", 41, 21, 2), ("0,255,0", 36, 72, 12), ("0,0,255", 18, 7, 95)]
        lines = [f"{sent},{gain * x},{gain * y},{gain * z}\n" for sent, x, y, z in rows]
        pathlib.Path("screen.csv").write_text("red,green,blue,X,Y,Z\n0,0,0,0,0,0\n" + "".join(lines))
        subprocess.run([PROGRAM, "build", "screen.csv", "-o", profile], check=True)


def align_command(folder, grid=2):
    return [PROGRAM, "align", *PROFILES, "-o", folder, "--grid", str(grid), "--summary"]


def run(command):
    return subprocess.run(command, capture_output=True, encoding="utf-8", timeout=60)


def snapshot(folder):
    """Returns enough of each file and link below the folder to tell whether it has changed."""
    found = {}
    for parent, folders, files in os.walk(folder):
        for name in folders + files:
            path = os.path.join(parent, name)
            stat = os.lstat(path)
            is_folder = os.path.isdir(path) and not os.path.islink(path)
            found[path] = stat.st_ino, stat.st_mode, stat.st_uid, is_folder or stat.st_mtime_ns
    return found
